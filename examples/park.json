{
  "outline": [[0, 20], [70, 0], [170, 8], [250, 0], [280, 70], [262, 150], [190, 185], [130, 160], [50, 178], [8, 120]],
  "exclusions": [
    {"kind": "pond", "polygon": [[158, 104], [163, 97], [172, 93], [183, 94], [192, 91], [201, 86], [211, 86], [219, 92], [222, 102], [219, 113], [210, 122], [197, 128], [183, 129], [170, 126], [161, 120], [157, 112]]},
    {"kind": "pond", "circle": {"centre": [62, 128], "radius": 11}},
    {"path": {"width": 4, "points": [[0, 66], [25, 72], [50, 72], [75, 66], [100, 63], [122, 67], [145, 68], [170, 62], [195, 52], [220, 48], [245, 51], [276, 58]]}},
    {"path": {"width": 2.5, "points": [[122, 67], [118, 85], [110, 102], [107, 120], [112, 140], [122, 162]]}},
    {"kind": "building", "polygon": [[92, 44], [108, 44], [108, 56], [92, 56]]}
  ]
}
