{"panels":{"front":{"flat":[{"x":0.000000,"y":0.000000},{"x":200.500000,"y":0.000000},{"x":200.500000,"y":151.500000},{"x":0.000000,"y":151.500000}],"folded":[{"x":-0.250000,"y":-0.250000,"z":-0.750000},{"x":200.250000,"y":-0.250000,"z":-0.750000},{"x":200.250000,"y":-0.250000,"z":150.750000},{"x":-0.250000,"y":-0.250000,"z":150.750000}]},"right":{"flat":[{"x":200.500000,"y":0.500000},{"x":321.000000,"y":0.500000},{"x":321.000000,"y":151.000000},{"x":200.500000,"y":151.000000}],"folded":[{"x":200.250000,"y":-0.250000,"z":-0.250000},{"x":200.250000,"y":120.250000,"z":-0.250000},{"x":200.250000,"y":120.250000,"z":150.250000},{"x":200.250000,"y":-0.250000,"z":150.250000}]},"seam":{"flat":[{"x":-0.500000,"y":0.750000},{"x":0.000000,"y":0.750000},{"x":0.000000,"y":150.750000},{"x":-0.500000,"y":150.750000}],"folded":[{"x":-0.250000,"y":0.250000,"z":0.000000},{"x":-0.250000,"y":-0.250000,"z":0.000000},{"x":-0.250000,"y":-0.250000,"z":150.000000},{"x":-0.250000,"y":0.250000,"z":150.000000}]},"lid":{"flat":[{"x":0.000000,"y":151.500000},{"x":200.500000,"y":151.500000},{"x":200.500000,"y":272.000000},{"x":0.000000,"y":272.000000}],"folded":[{"x":-0.250000,"y":-0.250000,"z":150.750000},{"x":200.250000,"y":-0.250000,"z":150.750000},{"x":200.250000,"y":120.250000,"z":150.750000},{"x":-0.250000,"y":120.250000,"z":150.750000}]},"floor_front":{"flat":[{"x":0.000000,"y":-60.250000},{"x":200.500000,"y":-60.250000},{"x":200.500000,"y":0.000000},{"x":0.000000,"y":0.000000}],"folded":[{"x":-0.250000,"y":60.000000,"z":-0.750000},{"x":200.250000,"y":60.000000,"z":-0.750000},{"x":200.250000,"y":-0.250000,"z":-0.750000},{"x":-0.250000,"y":-0.250000,"z":-0.750000}]},"back":{"flat":[{"x":321.000000,"y":0.000000},{"x":522.000000,"y":0.000000},{"x":522.000000,"y":151.500000},{"x":321.000000,"y":151.500000}],"folded":[{"x":200.250000,"y":120.250000,"z":-0.750000},{"x":-0.750000,"y":120.250000,"z":-0.750000},{"x":-0.750000,"y":120.250000,"z":150.750000},{"x":200.250000,"y":120.250000,"z":150.750000}]},"top_right":{"flat":[{"x":200.750000,"y":151.000000},{"x":320.750000,"y":151.000000},{"x":320.750000,"y":191.000000},{"x":200.750000,"y":191.000000}],"folded":[{"x":200.250000,"y":0.000000,"z":150.250000},{"x":200.250000,"y":120.000000,"z":150.250000},{"x":160.250000,"y":120.000000,"z":150.250000},{"x":160.250000,"y":0.000000,"z":150.250000}]},"bottom_right":{"flat":[{"x":200.750000,"y":-49.500000},{"x":320.750000,"y":-49.500000},{"x":320.750000,"y":0.500000},{"x":200.750000,"y":0.500000}],"folded":[{"x":150.250000,"y":0.000000,"z":-0.250000},{"x":150.250000,"y":120.000000,"z":-0.250000},{"x":200.250000,"y":120.000000,"z":-0.250000},{"x":200.250000,"y":0.000000,"z":-0.250000}]},"left":{"flat":[{"x":522.000000,"y":0.500000},{"x":642.500000,"y":0.500000},{"x":642.500000,"y":151.000000},{"x":522.000000,"y":151.000000}],"folded":[{"x":-0.750000,"y":120.250000,"z":-0.250000},{"x":-0.750000,"y":-0.250000,"z":-0.250000},{"x":-0.750000,"y":-0.250000,"z":150.250000},{"x":-0.750000,"y":120.250000,"z":150.250000}]},"floor_back":{"flat":[{"x":321.000000,"y":-60.250000},{"x":522.000000,"y":-60.250000},{"x":522.000000,"y":0.000000},{"x":321.000000,"y":0.000000}],"folded":[{"x":200.250000,"y":60.000000,"z":-0.750000},{"x":-0.750000,"y":60.000000,"z":-0.750000},{"x":-0.750000,"y":120.250000,"z":-0.750000},{"x":200.250000,"y":120.250000,"z":-0.750000}]},"top_left":{"flat":[{"x":522.250000,"y":151.000000},{"x":642.250000,"y":151.000000},{"x":642.250000,"y":191.000000},{"x":522.250000,"y":191.000000}],"folded":[{"x":-0.750000,"y":120.000000,"z":150.250000},{"x":-0.750000,"y":0.000000,"z":150.250000},{"x":39.250000,"y":0.000000,"z":150.250000},{"x":39.250000,"y":120.000000,"z":150.250000}]},"bottom_left":{"flat":[{"x":522.250000,"y":-49.500000},{"x":642.250000,"y":-49.500000},{"x":642.250000,"y":0.500000},{"x":522.250000,"y":0.500000}],"folded":[{"x":49.250000,"y":120.000000,"z":-0.250000},{"x":49.250000,"y":0.000000,"z":-0.250000},{"x":-0.750000,"y":0.000000,"z":-0.250000},{"x":-0.750000,"y":120.000000,"z":-0.250000}]}},"creases":{"right":{"flat":[{"x":200.500000,"y":0.500000},{"x":200.500000,"y":151.000000}],"folded":[{"x":200.250000,"y":-0.250000,"z":-0.250000},{"x":200.250000,"y":-0.250000,"z":150.250000}]},"seam":{"flat":[{"x":0.000000,"y":0.750000},{"x":0.000000,"y":150.750000}],"folded":[{"x":-0.250000,"y":-0.250000,"z":0.000000},{"x":-0.250000,"y":-0.250000,"z":150.000000}]},"lid":{"flat":[{"x":0.000000,"y":151.500000},{"x":200.500000,"y":151.500000}],"folded":[{"x":-0.250000,"y":-0.250000,"z":150.750000},{"x":200.250000,"y":-0.250000,"z":150.750000}]},"floor_front":{"flat":[{"x":0.000000,"y":0.000000},{"x":200.500000,"y":0.000000}],"folded":[{"x":-0.250000,"y":-0.250000,"z":-0.750000},{"x":200.250000,"y":-0.250000,"z":-0.750000}]},"back":{"flat":[{"x":321.000000,"y":0.500000},{"x":321.000000,"y":151.000000}],"folded":[{"x":200.250000,"y":120.250000,"z":-0.250000},{"x":200.250000,"y":120.250000,"z":150.250000}]},"top_right":{"flat":[{"x":200.750000,"y":151.000000},{"x":320.750000,"y":151.000000}],"folded":[{"x":200.250000,"y":0.000000,"z":150.250000},{"x":200.250000,"y":120.000000,"z":150.250000}]},"bottom_right":{"flat":[{"x":200.750000,"y":0.500000},{"x":320.750000,"y":0.500000}],"folded":[{"x":200.250000,"y":0.000000,"z":-0.250000},{"x":200.250000,"y":120.000000,"z":-0.250000}]},"left":{"flat":[{"x":522.000000,"y":0.500000},{"x":522.000000,"y":151.000000}],"folded":[{"x":-0.750000,"y":120.250000,"z":-0.250000},{"x":-0.750000,"y":120.250000,"z":150.250000}]},"floor_back":{"flat":[{"x":321.000000,"y":0.000000},{"x":522.000000,"y":0.000000}],"folded":[{"x":200.250000,"y":120.250000,"z":-0.750000},{"x":-0.750000,"y":120.250000,"z":-0.750000}]},"top_left":{"flat":[{"x":522.250000,"y":151.000000},{"x":642.250000,"y":151.000000}],"folded":[{"x":-0.750000,"y":120.000000,"z":150.250000},{"x":-0.750000,"y":0.000000,"z":150.250000}]},"bottom_left":{"flat":[{"x":522.250000,"y":0.500000},{"x":642.250000,"y":0.500000}],"folded":[{"x":-0.750000,"y":120.000000,"z":-0.250000},{"x":-0.750000,"y":0.000000,"z":-0.250000}]}},"holes":{"right_hand":{"flat":[{"x":225.500000,"y":106.000000},{"x":295.500000,"y":106.000000},{"x":295.500000,"y":126.000000},{"x":225.500000,"y":126.000000}],"folded":[{"x":200.250000,"y":24.750000,"z":105.250000},{"x":200.250000,"y":94.750000,"z":105.250000},{"x":200.250000,"y":94.750000,"z":125.250000},{"x":200.250000,"y":24.750000,"z":125.250000}]},"left_hand":{"flat":[{"x":547.000000,"y":106.000000},{"x":617.000000,"y":106.000000},{"x":617.000000,"y":126.000000},{"x":547.000000,"y":126.000000}],"folded":[{"x":-0.750000,"y":95.250000,"z":105.250000},{"x":-0.750000,"y":25.250000,"z":105.250000},{"x":-0.750000,"y":25.250000,"z":125.250000},{"x":-0.750000,"y":95.250000,"z":125.250000}]}}}
