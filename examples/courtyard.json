{
  "polygons": [
    {
      "outline": [[0, 0], [60, 0], [60, 20], [44, 24], [48, 44], [24, 52], [0, 40], [6, 20]],
      "holes": [
        [[14, 8], [24, 8], [24, 16], [14, 16]],
        [[36, 6], [50, 10], [38, 16]],
        [[16, 28], [26, 24], [36, 30], [34, 40], [20, 42]]
      ]
    },
    {"outline": [[23, 30], [31, 32], [25, 38]]}
  ]
}
