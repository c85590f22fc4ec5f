// The failure that ends a full-size check.

pub data Wrong { what: Text, why: Text = "it isn't the right answer" }

Wrong is Shown {
  fn text(self) -> Text { "{@what}: {@why}" }
}
