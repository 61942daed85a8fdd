import ./shops { sample_file }

const good_reply = """
  ok 7 parcels 2 cents 1575
  parcel 1 carton DOUBLE rate 5kg grams 3130 cents 795
  place 1 SONGBIRD flat at 12,12,12 size 296x296x78 on floor
  place 2 SPIES flat at 12,12,90 size 230x160x55 on 1
  parcel 2 carton LONG rate 5kg grams 950 cents 780
  place 1 PLAYMAT flat at 15,15,15 size 630x75x75 on floor

  """

fn check_sample(reply: Str, codes: [Str] = ["PLAYMAT", "SONGBIRD", "SPIES"]) -> Int? {
  file = sample_file()
  games = codes.flat_map(code => file.games.filter(game => game.code == code))
  check(file, Slip { reference: "7", method: file.methods[2], games }, reply)
}

test "the bench accepts README's reply, and catches each slip in it" {
  expect check_sample(good_reply) == 1575

  (good, bad, about) = each(
    ("ok 7", "ok 8", "totals"),
    ("parcels 2", "parcels 3", "totals"),
    ("1575", "1574", "totals"),
    ("parcel 2", "parcel 1", "numbering"),
    ("place 2", "place 1", "numbering"),
    ("DOUBLE", "TRIPLE", "carton"),
    ("5kg grams 950", "small grams 950", "rate"),
    ("5kg grams 950 cents 780", "15kg grams 950 cents 980", "dearer rate"),
    ("3130", "2750", "weight"),
    ("795", "690", "price"),
    ("230x160x55", "230x160x54", "size"),
    ("SPIES flat", "SPIES standing", "pose"),
    ("flat at 12,12,12 size 296x296x78", "standing at 12,12,12 size 296x78x296", "lying flat"),
    ("15,15,15", "15,14,15", "padding"),
    ("15,15,15", "26,15,15", "padding"),
    ("15,15,15", "15,15", "form"),
    ("15,15,15", "0,0,9223372036854775807", "form"),
    ("12,12,90", "12,12,89", "in the way"),
    ("12,12,90", "12,12,91", "unsteady"),
    ("12,12,90", "118,178,90", "unsteady"),
    ("on 1", "on floor", "supports"),
    ("on 1", "on 1,2", "supports"),
    ("place 1 PLAYMAT flat at 15,15,15 size 630x75x75 on floor\n", "", "empty"),
  )
  expect check_sample(good_reply.replace(good, bad)) fails Complaint { about }
}

test "the bench catches a missing copy, a crushed game and a needless refusal" {
  expect check_sample(good_reply, ["PLAYMAT", "SONGBIRD", "SPIES", "SPIES"]) fails Complaint {
    about: "copies",
  }

  expect check_sample("refused 7 no-carton SPIES\n") fails Complaint { about: "no plan" }

  crushing = """
    ok 7 parcels 1 cents 1040
    parcel 1 carton WIDE rate 15kg grams 5820 cents 1040
    place 1 GLASS-CHESS flat at 15,15,15 size 360x360x60 on floor
    place 2 GLASS-CHESS flat at 15,15,75 size 360x360x60 on 1

    """
  expect check_sample(crushing, ["GLASS-CHESS", "GLASS-CHESS"]) fails Complaint { about: "crushed" }
}
