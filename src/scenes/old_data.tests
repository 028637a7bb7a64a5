// Tests that the data which earlier builds really saved still opens.
import codec
import server/scenarios { send_sigterm, start_build }
import ./sample { everything_shown }
import ./steps { ask, with_server }

with scenarios

// A build that saved the market whole left this log at a SIGTERM, beside an empty one.
const whole_log = "0a0a0a0a0a0a0a0a0a0a0a0a0a0a0a0a0a0a0a0a0a0a0a0a0a0a0a0a0a0a0a0a"
  + "0a0a0a0a0a0a0a0a0a0a0a0a0a0a33343931313731393631202332203437300a0a32313832363037323338203020"
  + "53837107e12bd970644373617487b305bb63d9702e8779a0abed74f6823411646d61016200c0e353a202501dba42"
  + "83d85ddbc4fcfa43616e6e0c0362141f6efa97133349ce2083d85ddbc4fcfa42626f000362091fd2bbb4a440d0d0"
  + "3c812c67a102df30fcfa42703106c0e12b50b6173a0122ebebd47ae4a0eb5aea5a306443616e6e83d85ddbc4fcfa"
  + "43616e6e0c0342626f83d85ddbc4fcfa42626f00031e80cc88fbbb7d64064373756e87b305bb63d9702e8779a0ab"
  + "ed74f6823411646d61e060e0812c67a102df30fcfa42703106c0e12b502a6569f5129cbcb0fbbb61bdd62acfa6c5"
  + "6443616e6e83d85ddbc4fcfa43616e6e0c0442626f83d85ddbc4fcfa42626f00031e00487fe52e69068124556443"
  + "616e6e82dbc492e80c5820d683eefe4e55849adc92697067fb4a421a43ecd5cbac9ade9131b380ceb1f5a12c4262"
  + "6f82dbc492e8005820065711fd7b60f48a94cbeb0f23135f7452362ffe77667d62934bd17067dffe4f812c67a102"
  + "df30fcfa427031060a0a323138343231333439362031200a"

// The first build that saved it in rows left this one in the same way.
const rows_log = "0a0a0a0a0a0a0a0a0a0a0a0a0a0a0a0a0a0a0a0a0a0a0a0a0a0a0a0a0a0a0a0a"
  + "0a0a0a0a0a0a0a0a0a0a0a0a0a0a31333339383735313434202332203438390a0a31333431363737373820302052"
  + "c14006585b8124556443616e6e82dbc492e80c58200c0beacef8877bbf2416eb00f2b5dc96354e26dd1df5517320"
  + "459b1236860f8c42626f82dbc492e80058202e61afd25d3ca76a0ee265dbc22ba5e9d844dc93ac5f2e37199a34fc"
  + "bdcb5a52c0e12bc140064d812c67a102df30fcfa42703106c0d970c14006589a87b305bb63d9702e8779a0abed74"
  + "f6823411646d61016200c0e353a202501dba4283d85ddbc4fcfa43616e6e0c0362141fd03a5abdfd58e6e283d85d"
  + "dbc4fcfa42626f000362091fa8cf38be9ede0730812c67a102df30fcfa42703106c0e12b505087f7962a59e5b7a5"
  + "66f43cb07281676443616e6e83d85ddbc4fcfa43616e6e0c0342626f83d85ddbc4fcfa42626f00031e0ec1be7380"
  + "6406c1985c43736174c14006586287b305bb63d9702e8779a0abed74f6823411646d61e060e0812c67a102df30fc"
  + "fa42703106c0e12b50a4b31953799a74f76f26bb72268e86906443616e6e83d85ddbc4fcfa43616e6e0c0442626f"
  + "83d85ddbc4fcfa42626f00031e00487fe52e6906c1985c4373756e0a0a323138343231333439362031200a"

// Starts a later build on that log, and in a second run of the test, upgrades once more.
fn start_on(log: Str) {
  send_sigterm()
  scenarios.write_file("data/state_machine.0", "\n{"-".repeat(62)}\n")
  scenarios.write_file("data/state_machine.1", codec.from_hex(log) else panic("it's hex"))
  start_build(1, [])
  if each(false, true) { start_build(2, []) }
}

test "data that an earlier build saved whole still opens, and survives the next upgrade" {
  with_server(() => {
    start_on(whole_log)
    expect everything_shown() == [
      "OK 1 / p1 6",
      "OK closed 2df00adf5b9040330b90dd1486a4638f6939439a5d8738d12973a75ebca77c13"
        + " 2027-01-07T17:15:14.000Z 2 roll",
      "OK 2 / ann 3 12 / bo 3 0",
      "OK b6173a0122ebebd47ae4a0eb5aea5a30",
      "OK 2 / 1 ann 3 12 371298788812328008302 / 2 bo 3 0 170402928076877249490",
      "OK 1 / p1 6 bo",
      "OK 0",
      "OK 1 / ann vendor",
      "OK open 3190c24683349aa68e3e974c9653a56c6e1a9d2f112445f4257d0c84fb2b9d62"
        + " 2027-03-08T10:00:00.000Z 2 roll",
      "OK 2 / ann 4 12 / bo 3 0",
      "ERR early",
      "ERR early",
      "OK 1 / p1 6",
      "ERR early",
      "ERR early",
    ]
    expect ask("RESULT sat ann") == "OK 1 out" and ask("RESULT sat bo") == "OK 2 pitch p1"
    expect ask("RESIZE sun ann 5 apple-apple-apple") == "OK"
  })
}

test "data that an earlier build saved in rows still opens, and survives the next upgrade" {
  with_server(() => {
    start_on(rows_log)
    expect everything_shown() == [
      "OK 1 / p1 6",
      "OK closed 15e0f80532caf780ca8b3ce172622dad1a185c03134dd31f6f4897318b1cfe8d"
        + " 2027-01-07T20:12:00.736526Z 2 roll",
      "OK 2 / ann 3 12 / bo 3 0",
      "OK 5087f7962a59e5b7a566f43cb0728167",
      "OK 2 / 1 ann 3 12 385284734818232974032 / 2 bo 3 0 169481676275421073320",
      "OK 1 / p1 6 bo",
      "OK 0",
      "OK 1 / ann vendor",
      "OK open ba522ea2c37899c1b6b9062b54d83587f6856d7108cbf7c8b384f22e899a1b51"
        + " 2027-03-08T10:00:00.000Z 2 roll",
      "OK 2 / ann 4 12 / bo 3 0",
      "ERR early",
      "ERR early",
      "OK 1 / p1 6",
      "ERR early",
      "ERR early",
    ]
    expect ask("RESULT sat ann") == "OK 1 out" and ask("RESULT sat bo") == "OK 2 pitch p1"
    expect ask("RESULT sun ann") == "ERR early"
    expect ask("RESIZE sun ann 5 aaaaaaaaaaaaaaaa") == "OK"
  })
}
