{
  "title": "Carry carton",
  "design": {
    "inside": {"length": 200, "width": 120, "depth": 150},
    "thickness": 0.5,
    "panels": {
      "front": {"width": "length + thickness", "height": "depth + 3*thickness"},
      "right": {
        "width": "width + thickness", "height": "depth + thickness",
        "crease": {"parent": "front", "edge": "right", "offset": "thickness"}
      },
      "back": {
        "width": "length + 2*thickness", "height": "depth + 3*thickness",
        "crease": {"parent": "right", "edge": "right", "offset": "-thickness"}
      },
      "left": {
        "width": "width + thickness", "height": "depth + thickness",
        "crease": {"parent": "back", "edge": "right", "offset": "thickness"}
      },
      "seam": {
        "width": 15, "height": "depth",
        "crease": {"parent": "front", "edge": "left", "offset": "1.5*thickness"},
        "glued_to": "left"
      },
      "lid": {
        "width": "length + thickness", "height": "width + thickness",
        "crease": {"parent": "front", "edge": "top"}
      },
      "top_right": {
        "width": "width", "height": 40,
        "crease": {"parent": "right", "edge": "top", "offset": "0.5*thickness"}
      },
      "top_left": {
        "width": "width", "height": 40,
        "crease": {"parent": "left", "edge": "top", "offset": "0.5*thickness"}
      },
      "bottom_right": {
        "width": "width", "height": "0.25*length",
        "crease": {"parent": "right", "edge": "bottom", "offset": "0.5*thickness"}
      },
      "bottom_left": {
        "width": "width", "height": "0.25*length",
        "crease": {"parent": "left", "edge": "bottom", "offset": "0.5*thickness"}
      },
      "floor_front": {
        "width": "length + thickness", "height": "0.5*width + 0.5*thickness",
        "crease": {"parent": "front", "edge": "bottom"},
        "glued_to": "bottom_right"
      },
      "floor_back": {
        "width": "length + 2*thickness", "height": "0.5*width + 0.5*thickness",
        "crease": {"parent": "back", "edge": "bottom"},
        "glued_to": "bottom_left"
      }
    },
    "holes": {
      "right_hand": {
        "width": 70, "height": 20,
        "anchor": {"panel": "right", "edge": "top", "distance": 25, "offset": "0.5*width - 35"}
      },
      "left_hand": {
        "width": 70, "height": 20,
        "anchor": {"panel": "left", "edge": "top", "distance": 25, "offset": "0.5*width - 35"}
      }
    }
  }
}
