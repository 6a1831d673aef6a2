{
  "Phones that are upright, most of them less the browser's bars":
    [[320, 568], [360, 640], [375, 553], [412, 732]],
  "Phones on their sides":
    [[568, 300], [640, 280], [667, 310], [800, 280], [844, 390]],
  "Windows that are nearly square, a tablet and a laptop":
    [[620, 612], [720, 610], [721, 608], [721, 610], [768, 1024], [1366, 625]],
  "Those that are just large enough for a roomier layout, or just too small":
    [[600, 600], [601, 600], [568, 353], [667, 353], [832, 610], [833, 608], [833, 610]]
}
