{
  "games": [
    {"code": "HARBOR", "size": {"length": 296, "width": 296, "height": 72}, "grams": 1300, "max_load_grams": 8000, "must_lie_flat": false},
    {"code": "RAILWAYS", "size": {"length": 298, "width": 298, "height": 80}, "grams": 1500, "max_load_grams": 8000, "must_lie_flat": false},
    {"code": "SONGBIRD", "size": {"length": 296, "width": 296, "height": 78}, "grams": 2200, "max_load_grams": 6000, "must_lie_flat": true},
    {"code": "DUNGEON", "size": {"length": 410, "width": 295, "height": 190}, "grams": 9800, "max_load_grams": 12000, "must_lie_flat": true},
    {"code": "EMPIRES", "size": {"length": 432, "width": 298, "height": 135}, "grams": 4100, "max_load_grams": 7000, "must_lie_flat": true},
    {"code": "MEADOWS", "size": {"length": 275, "width": 190, "height": 67}, "grams": 750, "max_load_grams": 5000, "must_lie_flat": false},
    {"code": "MOSAIC", "size": {"length": 260, "width": 260, "height": 76}, "grams": 1600, "max_load_grams": 6000, "must_lie_flat": false},
    {"code": "SPIES", "size": {"length": 230, "width": 160, "height": 55}, "grams": 550, "max_load_grams": 4000, "must_lie_flat": false},
    {"code": "DUEL", "size": {"length": 203, "width": 203, "height": 51}, "grams": 600, "max_load_grams": 4000, "must_lie_flat": false},
    {"code": "TYCOON", "size": {"length": 400, "width": 267, "height": 51}, "grams": 1000, "max_load_grams": 2500, "must_lie_flat": false},
    {"code": "TOWER", "size": {"length": 80, "width": 80, "height": 280}, "grams": 950, "max_load_grams": 3000, "must_lie_flat": false},
    {"code": "CARDS", "size": {"length": 122, "width": 96, "height": 22}, "grams": 110, "max_load_grams": 1500, "must_lie_flat": false},
    {"code": "DICE-TIN", "size": {"length": 100, "width": 100, "height": 45}, "grams": 220, "max_load_grams": 5000, "must_lie_flat": false},
    {"code": "PLAYMAT", "size": {"length": 630, "width": 75, "height": 75}, "grams": 700, "max_load_grams": 500, "must_lie_flat": false},
    {"code": "GLASS-CHESS", "size": {"length": 360, "width": 360, "height": 60}, "grams": 2600, "max_load_grams": 0, "must_lie_flat": true},
    {"code": "CROKINOLE", "size": {"length": 790, "width": 790, "height": 70}, "grams": 7500, "max_load_grams": 1000, "must_lie_flat": true}
  ]
}
