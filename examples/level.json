{
  "polygons": [
    {
      "outline": [[0, 0], [60, 0], [60, 40], [0, 40]],
      "holes": [
        [[24, 0], [32, 0], [36, 20], [32, 40], [24, 40], [28, 20]],
        [[0, 8], [6, 8], [6, 14], [0, 14]],
        [[0, 14], [4, 14], [4, 18], [0, 18]],
        [[42, 10], [54, 8], [56, 26], [44, 30]]
      ]
    },
    {"outline": [[24, -6], [32, -6], [32, 0], [36, 20], [32, 40], [32, 46], [24, 46], [24, 40], [28, 20], [24, 0]]},
    {"outline": [[47, 15], [52, 16], [49, 23]]}
  ]
}
