{"prime":2,"generators":[[[1,1,1,0,1,0,0,0],[1,1,1,1,1,1,1,1],[0,0,0,0,0,0,1,0],[0,0,0,1,1,1,0,1],[0,0,1,0,0,1,0,0],[0,0,0,0,0,0,0,0],[0,0,0,0,0,1,0,0],[0,0,0,0,0,1,1,1]]],"basis":[[0,0,0,0,0,1,0,0],[0,0,0,0,0,0,1,0],[0,0,1,0,0,0,0,0],[0,0,0,0,1,0,0,0],[0,0,0,0,0,0,0,1],[0,0,0,1,0,0,0,0],[1,1,0,0,0,0,0,0],[0,1,0,0,0,0,0,0]],"inverse":[[0,0,0,0,0,0,1,1],[0,0,0,0,0,0,0,1],[0,0,1,0,0,0,0,0],[0,0,0,0,0,1,0,0],[0,0,0,1,0,0,0,0],[1,0,0,0,0,0,0,0],[0,1,0,0,0,0,0,0],[0,0,0,0,1,0,0,0]],"pieces":[{"generators":[[[0]]],"certificate":{"steps":[],"polynomial":[0,1],"vector":[1],"covector":[1]}},{"generators":[[[0]]],"certificate":{"steps":[],"polynomial":[0,1],"vector":[1],"covector":[1]}},{"generators":[[[0]]],"certificate":{"steps":[],"polynomial":[0,1],"vector":[1],"covector":[1]}},{"generators":[[[0]]],"certificate":{"steps":[],"polynomial":[0,1],"vector":[1],"covector":[1]}},{"generators":[[[1]]],"certificate":{"steps":[],"polynomial":[0,1],"vector":[1],"covector":[1]}},{"generators":[[[1]]],"certificate":{"steps":[],"polynomial":[0,1],"vector":[1],"covector":[1]}},{"generators":[[[0]]],"certificate":{"steps":[],"polynomial":[0,1],"vector":[1],"covector":[1]}},{"generators":[[[0]]],"certificate":{"steps":[],"polynomial":[0,1],"vector":[1],"covector":[1]}}]}
{"prime":2,"generators":[[[0,0,1,1,1,1,0,1],[0,1,1,1,1,0,1,1],[1,1,1,1,1,0,1,0],[0,0,1,0,1,1,1,0],[1,0,1,0,1,0,0,1],[0,0,0,0,0,1,0,0],[0,0,0,0,0,1,1,1],[0,0,0,0,0,1,1,1]],[[1,1,0,0,0,0,1,1],[0,0,0,0,0,1,1,1],[1,0,1,1,0,0,1,0],[0,1,0,0,1,0,1,0],[0,0,0,0,1,1,0,0],[0,0,0,0,0,0,1,1],[0,0,0,0,0,0,1,1],[0,0,0,0,0,1,0,1]]],"basis":[[0,0,0,0,0,1,0,1],[0,0,0,0,0,0,1,1],[0,0,0,0,0,0,0,1],[1,0,0,0,0,0,0,0],[0,1,0,0,0,0,0,0],[0,0,1,0,0,0,0,0],[0,0,0,1,0,0,0,0],[0,0,0,0,1,0,0,0]],"inverse":[[0,0,0,1,0,0,0,0],[0,0,0,0,1,0,0,0],[0,0,0,0,0,1,0,0],[0,0,0,0,0,0,1,0],[0,0,0,0,0,0,0,1],[1,0,1,0,0,0,0,0],[0,1,1,0,0,0,0,0],[0,0,1,0,0,0,0,0]],"pieces":[{"generators":[[[0,1],[0,0]],[[1,1],[1,1]]],"certificate":{"steps":[{"left":[0,0,1],"right":[0,0,1],"added":[0,1,0]},{"left":[1,0,0],"right":[0,0,1],"added":[0,0,1]}],"polynomial":[0,1],"vector":[1,1],"covector":[0,1]}},{"generators":[[[1]],[[0]]],"certificate":{"steps":[],"polynomial":[0,1],"vector":[1],"covector":[1]}},{"generators":[[[0,0,1,1,1],[0,1,1,1,1],[1,1,1,1,1],[0,0,1,0,1],[1,0,1,0,1]],[[1,1,0,0,0],[0,0,0,0,0],[1,0,1,1,0],[0,1,0,0,1],[0,0,0,0,1]]],"certificate":{"steps":[{"left":[0,1,1],"right":[0,1,0],"added":[1,0,1]}],"polynomial":[1,0,0,1,0,1],"vector":[1,0,0,0,0],"covector":[1,0,0,0,0]}}]}
{"prime":3,"generators":[[[2,0,1,2,0,2,1,2],[0,0,2,0,1,2,0,1],[0,2,0,0,2,1,2,2],[0,1,1,1,1,0,2,1],[2,0,2,0,1,1,1,0],[0,0,0,0,0,0,0,0],[0,0,0,0,0,0,1,0],[0,0,0,0,0,0,2,2]]],"basis":[[1,0,1,0,1,1,0,0],[0,1,1,0,1,1,0,0],[0,0,0,1,0,2,2,2],[0,0,0,0,0,0,1,0],[0,0,1,0,0,2,0,1],[0,0,0,0,1,1,0,0],[0,0,0,0,0,1,0,0],[0,0,0,0,0,0,0,1]],"inverse":[[1,0,0,0,2,2,2,1],[0,1,0,0,2,2,2,1],[0,0,0,0,1,0,1,2],[0,0,1,1,0,0,1,1],[0,0,0,0,0,1,2,0],[0,0,0,0,0,0,1,0],[0,0,0,1,0,0,0,0],[0,0,0,0,0,0,0,1]],"pieces":[{"generators":[[[1,2,2],[2,2,0],[0,1,1]]],"certificate":{"steps":[{"left":[2,2],"right":[0,2],"added":[2,2]},{"left":[1,1],"right":[1,1],"added":[2,0]}],"polynomial":[2,2,0,1],"vector":[1,0,0],"covector":[1,0,0]}},{"generators":[[[1]]],"certificate":{"steps":[],"polynomial":[0,1],"vector":[1],"covector":[1]}},{"generators":[[[1]]],"certificate":{"steps":[],"polynomial":[0,1],"vector":[1],"covector":[1]}},{"generators":[[[2]]],"certificate":{"steps":[],"polynomial":[0,1],"vector":[1],"covector":[1]}},{"generators":[[[0]]],"certificate":{"steps":[],"polynomial":[0,1],"vector":[1],"covector":[1]}},{"generators":[[[2]]],"certificate":{"steps":[],"polynomial":[0,1],"vector":[1],"covector":[1]}}]}
{"prime":3,"generators":[[[0,1,1,0,1,1,0,1],[2,1,0,0,1,2,1,1],[1,2,1,2,1,2,2,2],[2,1,1,0,1,1,0,0],[0,1,1,2,1,1,1,1],[0,0,0,0,0,1,0,2],[0,0,0,0,0,1,0,0],[0,0,0,0,0,0,2,2]],[[0,1,2,0,0,0,2,0],[1,0,2,1,2,2,1,0],[0,0,0,0,0,1,0,1],[2,1,2,2,1,0,1,2],[0,2,0,0,1,1,0,1],[0,0,0,0,0,2,1,2],[0,0,0,0,0,2,1,1],[0,0,0,0,0,1,2,0]]],"basis":[[0,0,0,0,0,1,0,0],[0,0,0,0,0,0,1,0],[0,0,0,0,0,0,0,1],[1,0,0,0,0,0,0,0],[0,1,0,0,0,0,0,0],[0,0,1,0,0,0,0,0],[0,0,0,1,0,0,0,0],[0,0,0,0,1,0,0,0]],"inverse":[[0,0,0,1,0,0,0,0],[0,0,0,0,1,0,0,0],[0,0,0,0,0,1,0,0],[0,0,0,0,0,0,1,0],[0,0,0,0,0,0,0,1],[1,0,0,0,0,0,0,0],[0,1,0,0,0,0,0,0],[0,0,1,0,0,0,0,0]],"pieces":[{"generators":[[[1,0,2],[1,0,0],[0,2,2]],[[2,1,2],[2,1,1],[1,2,0]]],"certificate":{"steps":[{"left":[0,1,2],"right":[2,2,0],"added":[0,2,0]}],"polynomial":[1,1],"vector":[1,2,1],"covector":[1,0,0]}},{"generators":[[[0,1,1,0,1],[2,1,0,0,1],[1,2,1,2,1],[2,1,1,0,1],[0,1,1,2,1]],[[0,1,2,0,0],[1,0,2,1,2],[0,0,0,0,0],[2,1,2,2,1],[0,2,0,0,1]]],"certificate":{"steps":[{"left":[2,2,0],"right":[0,2,2],"added":[0,2,2]}],"polynomial":[2,1],"vector":[1,0,0,1,1],"covector":[0,2,2,1,1]}}]}
{"prime":5,"generators":[[[1,0,3,0,2,4,1,4],[2,0,4,2,4,1,3,2],[2,0,3,1,2,0,0,1],[0,0,0,3,3,3,3,0],[1,0,2,2,0,0,3,1],[0,0,0,0,0,1,0,1],[0,0,0,0,0,1,1,4],[0,0,0,0,0,1,1,1]]],"basis":[[1,1,1,4,0,4,0,4],[0,0,0,0,0,1,3,3],[0,1,3,4,4,0,4,1],[0,0,0,0,0,0,1,0],[0,0,0,0,0,0,0,1],[0,0,1,0,0,0,0,0],[0,0,0,1,0,0,0,0],[0,0,0,0,1,0,0,0]],"inverse":[[1,1,4,1,4,2,0,4],[0,0,1,1,4,2,1,1],[0,0,0,0,0,1,0,0],[0,0,0,0,0,0,1,0],[0,0,0,0,0,0,0,1],[0,1,0,2,2,0,0,0],[0,0,0,1,0,0,0,0],[0,0,0,0,1,0,0,0]],"pieces":[{"generators":[[[0]]],"certificate":{"steps":[],"polynomial":[0,1],"vector":[1],"covector":[1]}},{"generators":[[[2]]],"certificate":{"steps":[],"polynomial":[0,1],"vector":[1],"covector":[1]}},{"generators":[[[3]]],"certificate":{"steps":[],"polynomial":[0,1],"vector":[1],"covector":[1]}},{"generators":[[[3,1],[3,3]]],"certificate":{"steps":[{"left":[3,2],"right":[3,3],"added":[0,0]}],"polynomial":[3,2,1],"vector":[1,0],"covector":[1,0]}},{"generators":[[[2,1,0],[0,3,3],[4,2,4]]],"certificate":{"steps":[{"left":[2,2],"right":[0,4],"added":[2,2]},{"left":[4,1],"right":[0,0],"added":[3,0]}],"polynomial":[2,0,3,1],"vector":[1,0,0],"covector":[1,0,0]}}]}
{"prime":5,"generators":[[[2,2,2,2,4,2,3,3],[3,3,3,0,3,4,4,1],[2,2,3,4,2,0,3,1],[0,2,0,3,2,1,2,4],[4,0,0,3,3,2,3,4],[0,0,0,0,0,0,1,2],[0,0,0,0,0,4,0,2],[0,0,0,0,0,1,3,0]],[[0,4,1,3,1,2,4,1],[2,3,4,4,0,4,1,2],[3,3,3,1,3,2,2,0],[1,1,2,4,2,4,2,3],[1,3,3,2,1,2,3,2],[0,0,0,0,0,1,2,2],[0,0,0,0,0,1,4,4],[0,0,0,0,0,4,4,3]]],"basis":[[0,0,0,0,0,1,0,0],[0,0,0,0,0,0,1,0],[0,0,0,0,0,0,0,1],[1,0,0,0,0,0,0,0],[0,1,0,0,0,0,0,0],[0,0,1,0,0,0,0,0],[0,0,0,1,0,0,0,0],[0,0,0,0,1,0,0,0]],"inverse":[[0,0,0,1,0,0,0,0],[0,0,0,0,1,0,0,0],[0,0,0,0,0,1,0,0],[0,0,0,0,0,0,1,0],[0,0,0,0,0,0,0,1],[1,0,0,0,0,0,0,0],[0,1,0,0,0,0,0,0],[0,0,1,0,0,0,0,0]],"pieces":[{"generators":[[[0,1,2],[4,0,2],[1,3,0]],[[1,2,2],[1,4,4],[4,4,3]]],"certificate":{"steps":[{"left":[1,3,4],"right":[4,4,0],"added":[1,3,0]}],"polynomial":[4,1],"vector":[4,4,1],"covector":[1,0,0]}},{"generators":[[[2,2,2,2,4],[3,3,3,0,3],[2,2,3,4,2],[0,2,0,3,2],[4,0,0,3,3]],[[0,4,1,3,1],[2,3,4,4,0],[3,3,3,1,3],[1,1,2,4,2],[1,3,3,2,1]]],"certificate":{"steps":[{"left":[3,4,0],"right":[0,4,4],"added":[1,4,4]}],"polynomial":[3,3,1],"vector":[1,3,3,1,0],"covector":[0,1,3,1,0]}}]}
{"prime":7,"generators":[[[4,5,0,3,4,0,0,6],[4,4,5,6,1,5,3,1],[4,3,5,0,1,1,6,0],[4,3,0,2,5,5,4,1],[5,4,6,3,1,2,3,3],[0,0,0,0,0,4,4,4],[0,0,0,0,0,3,3,1],[0,0,0,0,0,3,5,6]]],"basis":[[0,0,0,0,0,1,0,4],[0,0,0,0,0,0,1,2],[0,0,0,0,0,0,0,1],[1,0,2,0,1,0,0,0],[0,1,3,6,4,0,0,0],[0,0,1,0,0,0,0,0],[0,0,0,1,0,0,0,0],[0,0,0,0,1,0,0,0]],"inverse":[[0,0,0,1,0,5,0,6],[0,0,0,0,1,4,1,3],[0,0,0,0,0,1,0,0],[0,0,0,0,0,0,1,0],[0,0,0,0,0,0,0,1],[1,0,3,0,0,0,0,0],[0,1,5,0,0,0,0,0],[0,0,1,0,0,0,0,0]],"pieces":[{"generators":[[[2,3],[2,6]]],"certificate":{"steps":[{"left":[2,4],"right":[6,2],"added":[4,6]}],"polynomial":[3,2,1],"vector":[1,0],"covector":[1,0]}},{"generators":[[[5]]],"certificate":{"steps":[],"polynomial":[0,1],"vector":[1],"covector":[1]}},{"generators":[[[3,1],[4,5]]],"certificate":{"steps":[{"left":[5,4],"right":[3,3],"added":[0,3]},{"left":[4,4],"right":[4,4],"added":[0,0]}],"polynomial":[1,4,1],"vector":[1,0],"covector":[1,0]}},{"generators":[[[2,3,6],[4,5,3],[5,0,1]]],"certificate":{"steps":[{"left":[3,4],"right":[1,6],"added":[3,4]}],"polynomial":[3,0,4,1],"vector":[1,0,0],"covector":[1,0,0]}}]}
{"prime":7,"generators":[[[3,3,4,5,1,3,6,4],[0,3,3,5,2,5,6,1],[0,0,3,6,0,5,2,1],[0,4,6,3,5,3,0,3],[0,5,1,5,1,1,3,0],[0,0,0,0,0,5,3,2],[0,0,0,0,0,5,5,6],[0,0,0,0,0,2,3,2]],[[2,2,4,3,4,0,1,0],[3,3,4,5,2,4,1,3],[5,1,1,6,6,0,2,1],[3,1,0,1,1,2,0,0],[2,5,0,5,5,5,5,0],[0,0,0,0,0,4,4,1],[0,0,0,0,0,5,3,4],[0,0,0,0,0,5,6,5]]],"basis":[[0,0,0,0,0,1,0,0],[0,0,0,0,0,0,1,0],[0,0,0,0,0,0,0,1],[1,0,0,0,0,0,0,0],[0,1,0,0,0,0,0,0],[0,0,1,0,0,0,0,0],[0,0,0,1,0,0,0,0],[0,0,0,0,1,0,0,0]],"inverse":[[0,0,0,1,0,0,0,0],[0,0,0,0,1,0,0,0],[0,0,0,0,0,1,0,0],[0,0,0,0,0,0,1,0],[0,0,0,0,0,0,0,1],[1,0,0,0,0,0,0,0],[0,1,0,0,0,0,0,0],[0,0,1,0,0,0,0,0]],"pieces":[{"generators":[[[5,3,2],[5,5,6],[2,3,2]],[[4,4,1],[5,3,4],[5,6,5]]],"certificate":{"steps":[{"left":[2,4,6],"right":[6,6,0],"added":[2,5,1]}],"polynomial":[4,1],"vector":[0,6,1],"covector":[4,1,0]}},{"generators":[[[3,3,4,5,1],[0,3,3,5,2],[0,0,3,6,0],[0,4,6,3,5],[0,5,1,5,1]],[[2,2,4,3,4],[3,3,4,5,2],[5,1,1,6,6],[3,1,0,1,1],[2,5,0,5,5]]],"certificate":{"steps":[{"left":[5,6,0],"right":[0,5,5],"added":[1,6,6]}],"polynomial":[6,1],"vector":[3,5,1,6,1],"covector":[0,2,5,1,0]}}]}
{"prime":11,"generators":[[[7,3,3,7,6,5,8,8],[6,10,2,9,1,9,7,10],[7,3,7,0,10,10,0,4],[0,8,0,3,7,5,2,3],[9,0,0,9,10,2,1,5],[0,0,0,0,0,3,0,6],[0,0,0,0,0,9,10,2],[0,0,0,0,0,1,2,9]]],"basis":[[0,0,1,1,9,9,7,6],[0,1,0,10,3,8,6,1],[0,0,0,0,0,1,9,7],[1,0,0,1,2,0,0,6],[0,0,0,0,1,0,5,6],[0,0,0,1,0,0,3,7],[0,0,0,0,0,0,1,0],[0,0,0,0,0,0,0,1]],"inverse":[[0,0,0,1,9,10,2,2],[0,1,3,0,8,1,1,0],[1,0,2,0,2,10,1,8],[0,0,0,0,0,1,8,4],[0,0,0,0,1,0,6,5],[0,0,1,0,0,0,2,4],[0,0,0,0,0,0,1,0],[0,0,0,0,0,0,0,1]],"pieces":[{"generators":[[[7]]],"certificate":{"steps":[],"polynomial":[0,1],"vector":[1],"covector":[1]}},{"generators":[[[2]]],"certificate":{"steps":[],"polynomial":[0,1],"vector":[1],"covector":[1]}},{"generators":[[[3]]],"certificate":{"steps":[],"polynomial":[0,1],"vector":[1],"covector":[1]}},{"generators":[[[3]]],"certificate":{"steps":[],"polynomial":[0,1],"vector":[1],"covector":[1]}},{"generators":[[[3]]],"certificate":{"steps":[],"polynomial":[0,1],"vector":[1],"covector":[1]}},{"generators":[[[0]]],"certificate":{"steps":[],"polynomial":[0,1],"vector":[1],"covector":[1]}},{"generators":[[[6,5],[4,2]]],"certificate":{"steps":[{"left":[1,4],"right":[9,2],"added":[0,2]},{"left":[3,0],"right":[4,4],"added":[10,10]}],"polynomial":[3,3,1],"vector":[1,0],"covector":[1,0]}}]}
{"prime":11,"generators":[[[3,2,7,0,10,3,0,5],[5,1,5,10,0,7,5,2],[10,0,0,9,9,8,2,7],[2,5,9,1,2,2,0,4],[3,0,3,7,1,8,2,7],[0,0,0,0,0,1,3,8],[0,0,0,0,0,1,10,9],[0,0,0,0,0,5,2,9]],[[7,8,0,6,4,0,10,4],[3,1,4,3,4,9,3,9],[9,4,7,8,5,1,5,10],[1,7,5,9,0,6,7,3],[9,7,2,2,4,9,6,4],[0,0,0,0,0,5,9,2],[0,0,0,0,0,1,3,2],[0,0,0,0,0,8,8,8]]],"basis":[[0,0,0,0,0,1,0,0],[0,0,0,0,0,0,1,0],[0,0,0,0,0,0,0,1],[1,0,0,0,0,0,0,0],[0,1,0,0,0,0,0,0],[0,0,1,0,0,0,0,0],[0,0,0,1,0,0,0,0],[0,0,0,0,1,0,0,0]],"inverse":[[0,0,0,1,0,0,0,0],[0,0,0,0,1,0,0,0],[0,0,0,0,0,1,0,0],[0,0,0,0,0,0,1,0],[0,0,0,0,0,0,0,1],[1,0,0,0,0,0,0,0],[0,1,0,0,0,0,0,0],[0,0,1,0,0,0,0,0]],"pieces":[{"generators":[[[1,3,8],[1,10,9],[5,2,9]],[[5,9,2],[1,3,2],[8,8,8]]],"certificate":{"steps":[{"left":[3,7,10],"right":[10,9,1],"added":[3,8,1]}],"polynomial":[10,9,5,1],"vector":[1,0,0],"covector":[1,0,0]}},{"generators":[[[3,2,7,0,10],[5,1,5,10,0],[10,0,0,9,9],[2,5,9,1,2],[3,0,3,7,1]],[[7,8,0,6,4],[3,1,4,3,4],[9,4,7,8,5],[1,7,5,9,0],[9,7,2,2,4]]],"certificate":{"steps":[{"left":[7,9,0],"right":[1,8,8],"added":[2,10,10]}],"polynomial":[8,4,1],"vector":[6,6,1,0,0],"covector":[6,2,1,0,0]}}]}
{"prime":13,"generators":[[[2,10,3,2,3,12,11,3],[6,2,12,7,8,12,9,7],[7,8,8,1,8,3,2,3],[7,6,2,9,5,9,11,0],[8,3,10,8,5,7,1,11],[0,0,0,0,0,3,3,1],[0,0,0,0,0,12,6,9],[0,0,0,0,0,3,6,1]]],"basis":[[1,4,12,5,2,5,10,7],[0,0,0,0,0,1,12,10],[0,1,4,8,3,0,10,11],[0,0,1,1,7,0,6,12],[0,0,0,1,0,0,3,8],[0,0,0,0,1,0,7,8],[0,0,0,0,0,0,1,0],[0,0,0,0,0,0,0,1]],"inverse":[[1,8,9,4,10,8,6,12],[0,0,1,9,9,12,7,12],[0,0,0,1,12,6,7,0],[0,0,0,0,1,0,10,5],[0,0,0,0,0,1,6,5],[0,1,0,0,0,0,1,3],[0,0,0,0,0,0,1,0],[0,0,0,0,0,0,0,1]],"pieces":[{"generators":[[[5]]],"certificate":{"steps":[],"polynomial":[0,1],"vector":[1],"covector":[1]}},{"generators":[[[8]]],"certificate":{"steps":[],"polynomial":[0,1],"vector":[1],"covector":[1]}},{"generators":[[[12]]],"certificate":{"steps":[],"polynomial":[0,1],"vector":[1],"covector":[1]}},{"generators":[[[12]]],"certificate":{"steps":[],"polynomial":[0,1],"vector":[1],"covector":[1]}},{"generators":[[[1,2],[1,9]]],"certificate":{"steps":[{"left":[5,8],"right":[6,7],"added":[2,12]}],"polynomial":[9,9,1],"vector":[1,0],"covector":[1,0]}},{"generators":[[[5,6],[9,10]]],"certificate":{"steps":[{"left":[11,2],"right":[1,5],"added":[10,3]}],"polynomial":[2,7,1],"vector":[1,0],"covector":[1,0]}}]}
{"prime":13,"generators":[[[5,8,4,9,9,7,12,4],[0,5,8,0,6,0,6,6],[9,4,12,5,4,7,0,0],[8,0,4,6,11,9,0,1],[1,1,3,11,7,9,4,11],[0,0,0,0,0,1,8,10],[0,0,0,0,0,5,0,10],[0,0,0,0,0,1,10,10]],[[8,12,8,4,4,3,0,1],[12,10,11,6,10,7,9,4],[11,5,3,2,5,6,5,3],[1,6,12,9,3,9,9,2],[11,5,3,1,10,3,5,8],[0,0,0,0,0,8,3,8],[0,0,0,0,0,12,10,2],[0,0,0,0,0,6,0,12]]],"basis":[[0,0,0,0,0,1,0,0],[0,0,0,0,0,0,1,0],[0,0,0,0,0,0,0,1],[1,0,0,0,0,0,0,0],[0,1,0,0,0,0,0,0],[0,0,1,0,0,0,0,0],[0,0,0,1,0,0,0,0],[0,0,0,0,1,0,0,0]],"inverse":[[0,0,0,1,0,0,0,0],[0,0,0,0,1,0,0,0],[0,0,0,0,0,1,0,0],[0,0,0,0,0,0,1,0],[0,0,0,0,0,0,0,1],[1,0,0,0,0,0,0,0],[0,1,0,0,0,0,0,0],[0,0,1,0,0,0,0,0]],"pieces":[{"generators":[[[1,8,10],[5,0,10],[1,10,10]],[[8,3,8],[12,10,2],[6,0,12]]],"certificate":{"steps":[{"left":[3,8,11],"right":[12,11,1],"added":[3,9,2]}],"polynomial":[7,10,1],"vector":[1,1,0],"covector":[10,1,0]}},{"generators":[[[5,8,4,9,9],[0,5,8,0,6],[9,4,12,5,4],[8,0,4,6,11],[1,1,3,11,7]],[[8,12,8,4,4],[12,10,11,6,10],[11,5,3,2,5],[1,6,12,9,3],[11,5,3,1,10]]],"certificate":{"steps":[{"left":[9,11,0],"right":[1,10,10],"added":[2,12,11]}],"polynomial":[6,1],"vector":[6,9,11,2,1],"covector":[10,4,2,11,1]}}]}
