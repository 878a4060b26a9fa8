[
  [320, 460], [320, 568], [340, 600], [375, 550], [390, 664], [390, 844],
  [568, 280], [568, 320], [640, 360], [667, 375], [700, 340], [844, 390], [932, 430],
  [640, 480], [600, 800], [1024, 520], [1280, 800]
]
