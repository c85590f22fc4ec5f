{"prime":2,"generators":[[[1,1,1,0,1,0,0,0],[1,1,1,1,1,1,1,1],[0,0,0,0,0,0,1,0],[0,0,0,1,1,1,0,1],[0,0,1,0,0,1,0,0],[0,0,0,0,0,0,0,0],[0,0,0,0,0,1,0,0],[0,0,0,0,0,1,1,1]]],"basis":[[0,0,0,0,0,1,0,0],[0,0,0,0,0,0,1,0],[0,0,0,0,0,0,0,1],[0,0,1,1,1,0,0,0],[0,0,0,1,1,0,0,0],[0,0,0,0,1,0,0,0],[1,1,0,0,0,0,0,0],[0,1,0,0,0,0,0,0]],"inverse":[[0,0,0,0,0,0,1,1],[0,0,0,0,0,0,0,1],[0,0,0,1,1,0,0,0],[0,0,0,0,1,1,0,0],[0,0,0,0,0,1,0,0],[1,0,0,0,0,0,0,0],[0,1,0,0,0,0,0,0],[0,0,1,0,0,0,0,0]],"pieces":[{"generators":[[[0]]],"certificate":{"steps":[],"polynomial":[0,1],"vector":[1],"covector":[1]}},{"generators":[[[0]]],"certificate":{"steps":[],"polynomial":[0,1],"vector":[1],"covector":[1]}},{"generators":[[[1]]],"certificate":{"steps":[],"polynomial":[0,1],"vector":[1],"covector":[1]}},{"generators":[[[1]]],"certificate":{"steps":[],"polynomial":[0,1],"vector":[1],"covector":[1]}},{"generators":[[[0]]],"certificate":{"steps":[],"polynomial":[0,1],"vector":[1],"covector":[1]}},{"generators":[[[0]]],"certificate":{"steps":[],"polynomial":[0,1],"vector":[1],"covector":[1]}},{"generators":[[[0]]],"certificate":{"steps":[],"polynomial":[0,1],"vector":[1],"covector":[1]}},{"generators":[[[0]]],"certificate":{"steps":[],"polynomial":[0,1],"vector":[1],"covector":[1]}}]}
{"prime":2,"generators":[[[0,0,1,1,1,1,0,1],[0,1,1,1,1,0,1,1],[1,1,1,1,1,0,1,0],[0,0,1,0,1,1,1,0],[1,0,1,0,1,0,0,1],[0,0,0,0,0,1,0,0],[0,0,0,0,0,1,1,1],[0,0,0,0,0,1,1,1]],[[1,1,0,0,0,0,1,1],[0,0,0,0,0,1,1,1],[1,0,1,1,0,0,1,0],[0,1,0,0,1,0,1,0],[0,0,0,0,1,1,0,0],[0,0,0,0,0,0,1,1],[0,0,0,0,0,0,1,1],[0,0,0,0,0,1,0,1]]],"basis":[[0,0,0,0,0,1,0,1],[0,0,0,0,0,0,1,1],[0,0,0,0,0,0,0,1],[1,0,0,0,0,0,0,0],[0,1,0,0,0,0,0,0],[0,0,1,0,0,0,0,0],[0,0,0,1,0,0,0,0],[0,0,0,0,1,0,0,0]],"inverse":[[0,0,0,1,0,0,0,0],[0,0,0,0,1,0,0,0],[0,0,0,0,0,1,0,0],[0,0,0,0,0,0,1,0],[0,0,0,0,0,0,0,1],[1,0,1,0,0,0,0,0],[0,1,1,0,0,0,0,0],[0,0,1,0,0,0,0,0]],"pieces":[{"generators":[[[0,1],[0,0]],[[1,1],[1,1]]],"certificate":{"steps":[{"left":[0,0,0],"right":[0,0,0],"added":[1,1,1]},{"left":[1,1,0],"right":[1,1,0],"added":[1,1,1]},{"left":[0,1,0],"right":[1,1,0],"added":[1,0,1]},{"left":[1,0,1],"right":[0,0,1],"added":[0,1,0]}],"polynomial":[0,1],"vector":[1,1],"covector":[1,1]}},{"generators":[[[1]],[[0]]],"certificate":{"steps":[],"polynomial":[0,1],"vector":[1],"covector":[1]}},{"generators":[[[0,0,1,1,1],[0,1,1,1,1],[1,1,1,1,1],[0,0,1,0,1],[1,0,1,0,1]],[[1,1,0,0,0],[0,0,0,0,0],[1,0,1,1,0],[0,1,0,0,1],[0,0,0,0,1]]],"certificate":{"steps":[{"left":[0,0,0],"right":[0,0,0],"added":[1,1,1]},{"left":[0,1,1],"right":[1,0,1],"added":[0,1,1]},{"left":[0,1,0],"right":[0,0,1],"added":[0,1,1]},{"left":[1,1,0],"right":[1,1,0],"added":[1,0,1]}],"polynomial":[1,1,0,1],"vector":[1,1,0,1,0],"covector":[1,0,0,0,0]}}]}
{"prime":3,"generators":[[[2,0,1,2,0,2,1,2],[0,0,2,0,1,2,0,1],[0,2,0,0,2,1,2,2],[0,1,1,1,1,0,2,1],[2,0,2,0,1,1,1,0],[0,0,0,0,0,0,0,0],[0,0,0,0,0,0,1,0],[0,0,0,0,0,0,2,2]]],"basis":[[0,1,1,0,0,0,0,2],[0,0,0,0,0,0,1,0],[0,0,1,1,0,1,0,0],[1,0,0,0,0,1,0,1],[0,0,0,1,0,2,0,2],[0,0,0,0,1,1,0,1],[0,0,0,0,0,1,0,0],[0,0,0,0,0,0,0,1]],"inverse":[[0,0,0,1,0,0,2,2],[1,0,2,0,1,0,2,2],[0,0,1,0,2,0,1,2],[0,0,0,0,1,0,1,1],[0,0,0,0,0,1,2,2],[0,0,0,0,0,0,1,0],[0,1,0,0,0,0,0,0],[0,0,0,0,0,0,0,1]],"pieces":[{"generators":[[[2]]],"certificate":{"steps":[],"polynomial":[0,1],"vector":[1],"covector":[1]}},{"generators":[[[1]]],"certificate":{"steps":[],"polynomial":[0,1],"vector":[1],"covector":[1]}},{"generators":[[[1]]],"certificate":{"steps":[],"polynomial":[0,1],"vector":[1],"covector":[1]}},{"generators":[[[2,1,0],[0,1,1],[2,1,1]]],"certificate":{"steps":[{"left":[0,0],"right":[0,0],"added":[1,2]},{"left":[1,1],"right":[1,1],"added":[2,2]},{"left":[1,2],"right":[1,2],"added":[2,0]},{"left":[1,1],"right":[1,0],"added":[2,0]}],"polynomial":[2,1,1,1],"vector":[0,2,0],"covector":[1,0,0]}},{"generators":[[[0]]],"certificate":{"steps":[],"polynomial":[0,1],"vector":[1],"covector":[1]}},{"generators":[[[2]]],"certificate":{"steps":[],"polynomial":[0,1],"vector":[1],"covector":[1]}}]}
{"prime":3,"generators":[[[0,1,1,0,1,1,0,1],[2,1,0,0,1,2,1,1],[1,2,1,2,1,2,2,2],[2,1,1,0,1,1,0,0],[0,1,1,2,1,1,1,1],[0,0,0,0,0,1,0,2],[0,0,0,0,0,1,0,0],[0,0,0,0,0,0,2,2]],[[0,1,2,0,0,0,2,0],[1,0,2,1,2,2,1,0],[0,0,0,0,0,1,0,1],[2,1,2,2,1,0,1,2],[0,2,0,0,1,1,0,1],[0,0,0,0,0,2,1,2],[0,0,0,0,0,2,1,1],[0,0,0,0,0,1,2,0]]],"basis":[[0,0,0,0,0,1,0,0],[0,0,0,0,0,0,1,0],[0,0,0,0,0,0,0,1],[1,0,0,0,0,0,0,0],[0,1,0,0,0,0,0,0],[0,0,1,0,0,0,0,0],[0,0,0,1,0,0,0,0],[0,0,0,0,1,0,0,0]],"inverse":[[0,0,0,1,0,0,0,0],[0,0,0,0,1,0,0,0],[0,0,0,0,0,1,0,0],[0,0,0,0,0,0,1,0],[0,0,0,0,0,0,0,1],[1,0,0,0,0,0,0,0],[0,1,0,0,0,0,0,0],[0,0,1,0,0,0,0,0]],"pieces":[{"generators":[[[1,0,2],[1,0,0],[0,2,2]],[[2,1,2],[2,1,1],[1,2,0]]],"certificate":{"steps":[{"left":[0,0,0],"right":[0,0,0],"added":[2,2,1]},{"left":[2,2,0],"right":[2,2,0],"added":[2,2,2]},{"left":[0,2,0],"right":[2,2,0],"added":[1,0,1]},{"left":[2,1,2],"right":[0,0,2],"added":[1,2,1]}],"polynomial":[0,1],"vector":[2,2,2],"covector":[2,2,1]}},{"generators":[[[0,1,1,0,1],[2,1,0,0,1],[1,2,1,2,1],[2,1,1,0,1],[0,1,1,2,1]],[[0,1,2,0,0],[1,0,2,1,2],[0,0,0,0,0],[2,1,2,2,1],[0,2,0,0,1]]],"certificate":{"steps":[{"left":[0,0,0],"right":[0,0,0],"added":[2,1,1]},{"left":[2,0,0],"right":[2,1,1],"added":[1,0,1]},{"left":[0,1,1],"right":[2,0,0],"added":[1,0,0]},{"left":[0,1,2],"right":[0,0,1],"added":[1,2,0]}],"polynomial":[1,1],"vector":[0,1,0,2,1],"covector":[0,1,1,2,1]}}]}
{"prime":5,"generators":[[[1,0,3,0,2,4,1,4],[2,0,4,2,4,1,3,2],[2,0,3,1,2,0,0,1],[0,0,0,3,3,3,3,0],[1,0,2,2,0,0,3,1],[0,0,0,0,0,1,0,1],[0,0,0,0,0,1,1,4],[0,0,0,0,0,1,1,1]]],"basis":[[1,1,1,4,0,4,0,4],[0,1,3,4,4,0,4,1],[0,0,0,0,0,1,3,3],[0,0,0,0,0,0,1,0],[0,0,0,0,0,0,0,1],[0,0,1,0,0,0,0,0],[0,0,0,1,0,0,0,0],[0,0,0,0,1,0,0,0]],"inverse":[[1,4,1,1,4,2,0,4],[0,1,0,1,4,2,1,1],[0,0,0,0,0,1,0,0],[0,0,0,0,0,0,1,0],[0,0,0,0,0,0,0,1],[0,0,1,2,2,0,0,0],[0,0,0,1,0,0,0,0],[0,0,0,0,1,0,0,0]],"pieces":[{"generators":[[[0]]],"certificate":{"steps":[],"polynomial":[0,1],"vector":[1],"covector":[1]}},{"generators":[[[3]]],"certificate":{"steps":[],"polynomial":[0,1],"vector":[1],"covector":[1]}},{"generators":[[[2]]],"certificate":{"steps":[],"polynomial":[0,1],"vector":[1],"covector":[1]}},{"generators":[[[3,1],[3,3]]],"certificate":{"steps":[{"left":[0,0],"right":[0,0],"added":[4,4]},{"left":[0,4],"right":[2,2],"added":[2,0]},{"left":[0,4],"right":[3,0],"added":[1,4]}],"polynomial":[2,0,1],"vector":[4,0],"covector":[1,0]}},{"generators":[[[2,1,0],[0,3,3],[4,2,4]]],"certificate":{"steps":[{"left":[0,0],"right":[0,0],"added":[4,4]},{"left":[2,1],"right":[4,4],"added":[3,1]},{"left":[2,4],"right":[2,2],"added":[0,4]}],"polynomial":[1,3,1,1],"vector":[0,2,1],"covector":[1,0,0]}}]}
{"prime":5,"generators":[[[2,2,2,2,4,2,3,3],[3,3,3,0,3,4,4,1],[2,2,3,4,2,0,3,1],[0,2,0,3,2,1,2,4],[4,0,0,3,3,2,3,4],[0,0,0,0,0,0,1,2],[0,0,0,0,0,4,0,2],[0,0,0,0,0,1,3,0]],[[0,4,1,3,1,2,4,1],[2,3,4,4,0,4,1,2],[3,3,3,1,3,2,2,0],[1,1,2,4,2,4,2,3],[1,3,3,2,1,2,3,2],[0,0,0,0,0,1,2,2],[0,0,0,0,0,1,4,4],[0,0,0,0,0,4,4,3]]],"basis":[[0,0,0,0,0,1,0,0],[0,0,0,0,0,0,1,0],[0,0,0,0,0,0,0,1],[1,0,0,0,0,0,0,0],[0,1,0,0,0,0,0,0],[0,0,1,0,0,0,0,0],[0,0,0,1,0,0,0,0],[0,0,0,0,1,0,0,0]],"inverse":[[0,0,0,1,0,0,0,0],[0,0,0,0,1,0,0,0],[0,0,0,0,0,1,0,0],[0,0,0,0,0,0,1,0],[0,0,0,0,0,0,0,1],[1,0,0,0,0,0,0,0],[0,1,0,0,0,0,0,0],[0,0,1,0,0,0,0,0]],"pieces":[{"generators":[[[0,1,2],[4,0,2],[1,3,0]],[[1,2,2],[1,4,4],[4,4,3]]],"certificate":{"steps":[{"left":[0,0,0],"right":[0,0,0],"added":[3,3,1]},{"left":[1,2,2],"right":[1,4,4],"added":[0,4,4]},{"left":[0,4,0],"right":[1,1,1],"added":[4,3,4]}],"polynomial":[3,3,0,1],"vector":[3,0,3],"covector":[1,0,0]}},{"generators":[[[2,2,2,2,4],[3,3,3,0,3],[2,2,3,4,2],[0,2,0,3,2],[4,0,0,3,3]],[[0,4,1,3,1],[2,3,4,4,0],[3,3,3,1,3],[1,1,2,4,2],[1,3,3,2,1]]],"certificate":{"steps":[{"left":[0,0,0],"right":[0,0,0],"added":[2,4,1]},{"left":[1,4,0],"right":[1,2,2],"added":[2,2,2]},{"left":[3,0,0],"right":[3,2,0],"added":[0,0,2]}],"polynomial":[3,3,1],"vector":[1,1,2,3,1],"covector":[4,1,0,0,0]}}]}
{"prime":7,"generators":[[[4,5,0,3,4,0,0,6],[4,4,5,6,1,5,3,1],[4,3,5,0,1,1,6,0],[4,3,0,2,5,5,4,1],[5,4,6,3,1,2,3,3],[0,0,0,0,0,4,4,4],[0,0,0,0,0,3,3,1],[0,0,0,0,0,3,5,6]]],"basis":[[0,0,0,0,0,1,0,4],[0,0,0,0,0,0,1,2],[0,0,0,0,0,0,0,1],[1,0,2,0,1,0,0,0],[0,1,3,6,4,0,0,0],[0,0,1,0,0,0,0,0],[0,0,0,1,0,0,0,0],[0,0,0,0,1,0,0,0]],"inverse":[[0,0,0,1,0,5,0,6],[0,0,0,0,1,4,1,3],[0,0,0,0,0,1,0,0],[0,0,0,0,0,0,1,0],[0,0,0,0,0,0,0,1],[1,0,3,0,0,0,0,0],[0,1,5,0,0,0,0,0],[0,0,1,0,0,0,0,0]],"pieces":[{"generators":[[[2,3],[2,6]]],"certificate":{"steps":[{"left":[0,0],"right":[0,0],"added":[5,5]},{"left":[3,6],"right":[6,4],"added":[0,3]},{"left":[3,4],"right":[6,3],"added":[5,1]},{"left":[3,5],"right":[2,0],"added":[1,4]}],"polynomial":[2,5,1],"vector":[6,1],"covector":[1,0]}},{"generators":[[[5]]],"certificate":{"steps":[],"polynomial":[0,1],"vector":[1],"covector":[1]}},{"generators":[[[3,1],[4,5]]],"certificate":{"steps":[{"left":[0,0],"right":[0,0],"added":[5,6]},{"left":[1,6],"right":[3,3],"added":[3,1]},{"left":[0,6],"right":[4,1],"added":[1,6]},{"left":[3,6],"right":[0,0],"added":[4,3]},{"left":[0,4],"right":[4,2],"added":[6,6]}],"polynomial":[6,3,1],"vector":[1,4],"covector":[1,0]}},{"generators":[[[2,3,6],[4,5,3],[5,0,1]]],"certificate":{"steps":[{"left":[0,0],"right":[0,0],"added":[5,6]},{"left":[3,2],"right":[5,6],"added":[5,2]},{"left":[3,6],"right":[3,4],"added":[1,6]}],"polynomial":[1,2,5,1],"vector":[1,2,1],"covector":[1,0,0]}}]}
{"prime":7,"generators":[[[3,3,4,5,1,3,6,4],[0,3,3,5,2,5,6,1],[0,0,3,6,0,5,2,1],[0,4,6,3,5,3,0,3],[0,5,1,5,1,1,3,0],[0,0,0,0,0,5,3,2],[0,0,0,0,0,5,5,6],[0,0,0,0,0,2,3,2]],[[2,2,4,3,4,0,1,0],[3,3,4,5,2,4,1,3],[5,1,1,6,6,0,2,1],[3,1,0,1,1,2,0,0],[2,5,0,5,5,5,5,0],[0,0,0,0,0,4,4,1],[0,0,0,0,0,5,3,4],[0,0,0,0,0,5,6,5]]],"basis":[[0,0,0,0,0,1,0,0],[0,0,0,0,0,0,1,0],[0,0,0,0,0,0,0,1],[1,0,0,0,0,0,0,0],[0,1,0,0,0,0,0,0],[0,0,1,0,0,0,0,0],[0,0,0,1,0,0,0,0],[0,0,0,0,1,0,0,0]],"inverse":[[0,0,0,1,0,0,0,0],[0,0,0,0,1,0,0,0],[0,0,0,0,0,1,0,0],[0,0,0,0,0,0,1,0],[0,0,0,0,0,0,0,1],[1,0,0,0,0,0,0,0],[0,1,0,0,0,0,0,0],[0,0,1,0,0,0,0,0]],"pieces":[{"generators":[[[5,3,2],[5,5,6],[2,3,2]],[[4,4,1],[5,3,4],[5,6,5]]],"certificate":{"steps":[{"left":[0,0,0],"right":[0,0,0],"added":[4,4,2]},{"left":[1,3,4],"right":[1,5,6],"added":[0,6,6]},{"left":[0,6,0],"right":[2,2,2],"added":[6,5,5]}],"polynomial":[1,3,1],"vector":[4,0,4],"covector":[2,1,0]}},{"generators":[[[3,3,4,5,1],[0,3,3,5,2],[0,0,3,6,0],[0,4,6,3,5],[0,5,1,5,1]],[[2,2,4,3,4],[3,3,4,5,2],[5,1,1,6,6],[3,1,0,1,1],[2,5,0,5,5]]],"certificate":{"steps":[{"left":[0,0,0],"right":[0,0,0],"added":[3,6,2]},{"left":[1,6,1],"right":[1,3,4],"added":[3,4,4]},{"left":[4,0,1],"right":[4,3,0],"added":[0,0,4]}],"polynomial":[0,1],"vector":[5,5,3,3,4],"covector":[5,5,4,2,1]}}]}
{"prime":11,"generators":[[[7,3,3,7,6,5,8,8],[6,10,2,9,1,9,7,10],[7,3,7,0,10,10,0,4],[0,8,0,3,7,5,2,3],[9,0,0,9,10,2,1,5],[0,0,0,0,0,3,0,6],[0,0,0,0,0,9,10,2],[0,0,0,0,0,1,2,9]]],"basis":[[0,0,0,0,0,1,9,7],[1,0,2,3,9,0,6,2],[0,0,1,1,8,0,9,3],[0,1,0,7,8,0,5,9],[0,0,0,0,1,0,5,6],[0,0,0,1,0,0,3,7],[0,0,0,0,0,0,1,0],[0,0,0,0,0,0,0,1]],"inverse":[[0,1,9,0,7,10,2,2],[0,0,0,1,3,4,1,0],[0,0,1,0,3,10,1,8],[0,0,0,0,0,1,8,4],[0,0,0,0,1,0,6,5],[1,0,0,0,0,0,2,4],[0,0,0,0,0,0,1,0],[0,0,0,0,0,0,0,1]],"pieces":[{"generators":[[[3]]],"certificate":{"steps":[],"polynomial":[0,1],"vector":[1],"covector":[1]}},{"generators":[[[3]]],"certificate":{"steps":[],"polynomial":[0,1],"vector":[1],"covector":[1]}},{"generators":[[[3]]],"certificate":{"steps":[],"polynomial":[0,1],"vector":[1],"covector":[1]}},{"generators":[[[0]]],"certificate":{"steps":[],"polynomial":[0,1],"vector":[1],"covector":[1]}},{"generators":[[[7]]],"certificate":{"steps":[],"polynomial":[0,1],"vector":[1],"covector":[1]}},{"generators":[[[2]]],"certificate":{"steps":[],"polynomial":[0,1],"vector":[1],"covector":[1]}},{"generators":[[[6,5],[4,2]]],"certificate":{"steps":[{"left":[0,0],"right":[0,0],"added":[9,10]},{"left":[5,3],"right":[9,9],"added":[8,3]},{"left":[5,9],"right":[4,6],"added":[1,10]}],"polynomial":[10,6,1],"vector":[1,4],"covector":[1,0]}}]}
{"prime":11,"generators":[[[3,2,7,0,10,3,0,5],[5,1,5,10,0,7,5,2],[10,0,0,9,9,8,2,7],[2,5,9,1,2,2,0,4],[3,0,3,7,1,8,2,7],[0,0,0,0,0,1,3,8],[0,0,0,0,0,1,10,9],[0,0,0,0,0,5,2,9]],[[7,8,0,6,4,0,10,4],[3,1,4,3,4,9,3,9],[9,4,7,8,5,1,5,10],[1,7,5,9,0,6,7,3],[9,7,2,2,4,9,6,4],[0,0,0,0,0,5,9,2],[0,0,0,0,0,1,3,2],[0,0,0,0,0,8,8,8]]],"basis":[[0,0,0,0,0,1,0,0],[0,0,0,0,0,0,1,0],[0,0,0,0,0,0,0,1],[1,0,0,0,0,0,0,0],[0,1,0,0,0,0,0,0],[0,0,1,0,0,0,0,0],[0,0,0,1,0,0,0,0],[0,0,0,0,1,0,0,0]],"inverse":[[0,0,0,1,0,0,0,0],[0,0,0,0,1,0,0,0],[0,0,0,0,0,1,0,0],[0,0,0,0,0,0,1,0],[0,0,0,0,0,0,0,1],[1,0,0,0,0,0,0,0],[0,1,0,0,0,0,0,0],[0,0,1,0,0,0,0,0]],"pieces":[{"generators":[[[1,3,8],[1,10,9],[5,2,9]],[[5,9,2],[1,3,2],[8,8,8]]],"certificate":{"steps":[{"left":[0,0,0],"right":[0,0,0],"added":[6,6,2]},{"left":[2,5,6],"right":[2,8,10],"added":[1,10,10]},{"left":[0,10,1],"right":[3,3,3],"added":[10,8,9]}],"polynomial":[2,1],"vector":[1,9,10],"covector":[4,4,1]}},{"generators":[[[3,2,7,0,10],[5,1,5,10,0],[10,0,0,9,9],[2,5,9,1,2],[3,0,3,7,1]],[[7,8,0,6,4],[3,1,4,3,4],[9,4,7,8,5],[1,7,5,9,0],[9,7,2,2,4]]],"certificate":{"steps":[{"left":[0,0,0],"right":[0,0,0],"added":[5,10,3]},{"left":[2,9,2],"right":[3,5,6],"added":[5,6,6]},{"left":[7,0,1],"right":[7,5,0],"added":[1,1,6]}],"polynomial":[4,1],"vector":[0,4,1,2,0],"covector":[0,5,4,9,1]}}]}
{"prime":13,"generators":[[[2,10,3,2,3,12,11,3],[6,2,12,7,8,12,9,7],[7,8,8,1,8,3,2,3],[7,6,2,9,5,9,11,0],[8,3,10,8,5,7,1,11],[0,0,0,0,0,3,3,1],[0,0,0,0,0,12,6,9],[0,0,0,0,0,3,6,1]]],"basis":[[1,4,12,5,2,5,10,7],[0,0,0,0,0,1,12,10],[0,1,4,8,3,0,10,11],[0,0,1,1,7,0,6,12],[0,0,0,1,0,0,3,8],[0,0,0,0,1,0,7,8],[0,0,0,0,0,0,1,0],[0,0,0,0,0,0,0,1]],"inverse":[[1,8,9,4,10,8,6,12],[0,0,1,9,9,12,7,12],[0,0,0,1,12,6,7,0],[0,0,0,0,1,0,10,5],[0,0,0,0,0,1,6,5],[0,1,0,0,0,0,1,3],[0,0,0,0,0,0,1,0],[0,0,0,0,0,0,0,1]],"pieces":[{"generators":[[[5]]],"certificate":{"steps":[],"polynomial":[0,1],"vector":[1],"covector":[1]}},{"generators":[[[8]]],"certificate":{"steps":[],"polynomial":[0,1],"vector":[1],"covector":[1]}},{"generators":[[[12]]],"certificate":{"steps":[],"polynomial":[0,1],"vector":[1],"covector":[1]}},{"generators":[[[12]]],"certificate":{"steps":[],"polynomial":[0,1],"vector":[1],"covector":[1]}},{"generators":[[[1,2],[1,9]]],"certificate":{"steps":[{"left":[0,0],"right":[0,0],"added":[10,11]},{"left":[1,11],"right":[5,5],"added":[5,2]},{"left":[0,11],"right":[8,2],"added":[2,11]}],"polynomial":[2,9,1],"vector":[10,2],"covector":[1,0]}},{"generators":[[[5,6],[9,10]]],"certificate":{"steps":[{"left":[0,0],"right":[0,0],"added":[10,11]},{"left":[7,4],"right":[10,11],"added":[10,3]},{"left":[6,11],"right":[5,7],"added":[2,12]}],"polynomial":[1,7,1],"vector":[1,5],"covector":[1,0]}}]}
{"prime":13,"generators":[[[5,8,4,9,9,7,12,4],[0,5,8,0,6,0,6,6],[9,4,12,5,4,7,0,0],[8,0,4,6,11,9,0,1],[1,1,3,11,7,9,4,11],[0,0,0,0,0,1,8,10],[0,0,0,0,0,5,0,10],[0,0,0,0,0,1,10,10]],[[8,12,8,4,4,3,0,1],[12,10,11,6,10,7,9,4],[11,5,3,2,5,6,5,3],[1,6,12,9,3,9,9,2],[11,5,3,1,10,3,5,8],[0,0,0,0,0,8,3,8],[0,0,0,0,0,12,10,2],[0,0,0,0,0,6,0,12]]],"basis":[[0,0,0,0,0,1,0,0],[0,0,0,0,0,0,1,0],[0,0,0,0,0,0,0,1],[1,0,0,0,0,0,0,0],[0,1,0,0,0,0,0,0],[0,0,1,0,0,0,0,0],[0,0,0,1,0,0,0,0],[0,0,0,0,1,0,0,0]],"inverse":[[0,0,0,1,0,0,0,0],[0,0,0,0,1,0,0,0],[0,0,0,0,0,1,0,0],[0,0,0,0,0,0,1,0],[0,0,0,0,0,0,0,1],[1,0,0,0,0,0,0,0],[0,1,0,0,0,0,0,0],[0,0,1,0,0,0,0,0]],"pieces":[{"generators":[[[1,8,10],[5,0,10],[1,10,10]],[[8,3,8],[12,10,2],[6,0,12]]],"certificate":{"steps":[{"left":[0,0,0],"right":[0,0,0],"added":[7,8,3]},{"left":[3,6,7],"right":[2,10,11],"added":[1,12,12]},{"left":[0,12,1],"right":[4,3,4],"added":[11,10,11]}],"polynomial":[5,1],"vector":[12,1,4],"covector":[4,5,1]}},{"generators":[[[5,8,4,9,9],[0,5,8,0,6],[9,4,12,5,4],[8,0,4,6,11],[1,1,3,11,7]],[[8,12,8,4,4],[12,10,11,6,10],[11,5,3,2,5],[1,6,12,9,3],[11,5,3,1,10]]],"certificate":{"steps":[{"left":[0,0,0],"right":[0,0,0],"added":[6,11,3]},{"left":[2,11,2],"right":[3,6,7],"added":[6,7,7]},{"left":[8,0,2],"right":[8,6,0],"added":[1,1,7]}],"polynomial":[10,1],"vector":[2,2,12,4,7],"covector":[11,8,8,1,0]}}]}
