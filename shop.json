{
  "games": [
    {"code": "HARBOR", "size": {"length": 296, "width": 296, "height": 72}, "grams": 1300, "max_load_grams": 8000, "must_lie_flat": false},
    {"code": "RAILWAYS", "size": {"length": 298, "width": 298, "height": 80}, "grams": 1500, "max_load_grams": 8000, "must_lie_flat": false},
    {"code": "SONGBIRD", "size": {"length": 296, "width": 296, "height": 78}, "grams": 2200, "max_load_grams": 6000, "must_lie_flat": true},
    {"code": "DUNGEON", "size": {"length": 410, "width": 295, "height": 190}, "grams": 9800, "max_load_grams": 12000, "must_lie_flat": true},
    {"code": "EMPIRES", "size": {"length": 432, "width": 298, "height": 135}, "grams": 4100, "max_load_grams": 7000, "must_lie_flat": true},
    {"code": "MEADOWS", "size": {"length": 275, "width": 190, "height": 67}, "grams": 750, "max_load_grams": 5000, "must_lie_flat": false},
    {"code": "MOSAIC", "size": {"length": 260, "width": 260, "height": 76}, "grams": 1600, "max_load_grams": 6000, "must_lie_flat": false},
    {"code": "SPIES", "size": {"length": 230, "width": 160, "height": 55}, "grams": 550, "max_load_grams": 4000, "must_lie_flat": false},
    {"code": "DUEL", "size": {"length": 203, "width": 203, "height": 51}, "grams": 600, "max_load_grams": 4000, "must_lie_flat": false},
    {"code": "TYCOON", "size": {"length": 400, "width": 267, "height": 51}, "grams": 1000, "max_load_grams": 2500, "must_lie_flat": false},
    {"code": "TOWER", "size": {"length": 80, "width": 80, "height": 280}, "grams": 950, "max_load_grams": 3000, "must_lie_flat": false},
    {"code": "CARDS", "size": {"length": 122, "width": 96, "height": 22}, "grams": 110, "max_load_grams": 1500, "must_lie_flat": false},
    {"code": "DICE-TIN", "size": {"length": 100, "width": 100, "height": 45}, "grams": 220, "max_load_grams": 5000, "must_lie_flat": false},
    {"code": "PLAYMAT", "size": {"length": 630, "width": 75, "height": 75}, "grams": 700, "max_load_grams": 500, "must_lie_flat": false},
    {"code": "GLASS-CHESS", "size": {"length": 360, "width": 360, "height": 60}, "grams": 2600, "max_load_grams": 0, "must_lie_flat": true},
    {"code": "CROKINOLE", "size": {"length": 790, "width": 790, "height": 70}, "grams": 7500, "max_load_grams": 1000, "must_lie_flat": true}
  ],
  "cartons": [
    {"code": "MAILER", "inside": {"length": 240, "width": 170, "height": 60}, "outside": {"length": 246, "width": 176, "height": 66}, "padding": 10, "grams": 70, "max_grams": 2000, "cents": 35},
    {"code": "SMALL", "inside": {"length": 320, "width": 240, "height": 110}, "outside": {"length": 328, "width": 248, "height": 118}, "padding": 15, "grams": 190, "max_grams": 6000, "cents": 60},
    {"code": "FLAT", "inside": {"length": 350, "width": 340, "height": 70}, "outside": {"length": 358, "width": 348, "height": 78}, "padding": 15, "grams": 200, "max_grams": 6000, "cents": 65},
    {"code": "SQUARE", "inside": {"length": 340, "width": 340, "height": 112}, "outside": {"length": 348, "width": 348, "height": 120}, "padding": 15, "grams": 290, "max_grams": 10000, "cents": 80},
    {"code": "DOUBLE", "inside": {"length": 360, "width": 350, "height": 180}, "outside": {"length": 368, "width": 358, "height": 188}, "padding": 12, "grams": 380, "max_grams": 12000, "cents": 105},
    {"code": "LONG", "inside": {"length": 670, "width": 130, "height": 130}, "outside": {"length": 678, "width": 138, "height": 138}, "padding": 15, "grams": 250, "max_grams": 6000, "cents": 90},
    {"code": "WIDE", "inside": {"length": 480, "width": 400, "height": 170}, "outside": {"length": 492, "width": 412, "height": 182}, "padding": 15, "grams": 620, "max_grams": 15000, "cents": 150},
    {"code": "CUBE", "inside": {"length": 400, "width": 360, "height": 360}, "outside": {"length": 412, "width": 372, "height": 372}, "padding": 20, "grams": 760, "max_grams": 20000, "cents": 175},
    {"code": "LARGE", "inside": {"length": 590, "width": 360, "height": 390}, "outside": {"length": 604, "width": 374, "height": 404}, "padding": 20, "grams": 1050, "max_grams": 25000, "cents": 240},
    {"code": "BOARD", "inside": {"length": 850, "width": 850, "height": 130}, "outside": {"length": 864, "width": 864, "height": 144}, "padding": 25, "grams": 1500, "max_grams": 15000, "cents": 480}
  ],
  "methods": [
    {"code": "locker", "rates": [
      {"code": "A", "max_size": {"length": 640, "width": 380, "height": 80}, "max_grams": 25000, "cents": 349},
      {"code": "B", "max_size": {"length": 640, "width": 380, "height": 190}, "max_grams": 25000, "cents": 399},
      {"code": "C", "max_size": {"length": 640, "width": 380, "height": 410}, "max_grams": 25000, "cents": 499}
    ]},
    {"code": "post", "rates": [
      {"code": "small", "max_size": {"length": 450, "width": 350, "height": 160}, "max_grams": 2000, "cents": 395},
      {"code": "medium", "max_size": {"length": 610, "width": 460, "height": 460}, "max_grams": 10000, "cents": 695},
      {"code": "heavy", "max_size": {"length": 610, "width": 460, "height": 460}, "max_grams": 20000, "cents": 1195}
    ]},
    {"code": "courier", "rates": [
      {"code": "5kg", "max_size": {"length": 1200, "width": 600, "height": 600}, "max_grams": 5000, "cents": 690},
      {"code": "15kg", "max_size": {"length": 1200, "width": 600, "height": 600}, "max_grams": 15000, "cents": 890},
      {"code": "30kg", "max_size": {"length": 1200, "width": 600, "height": 600}, "max_grams": 30000, "cents": 1490},
      {"code": "bulky", "max_size": {"length": 1500, "width": 1000, "height": 600}, "max_grams": 30000, "cents": 2900}
    ]}
  ]
}
