import ./bird { Name }
import ./helpers/ticking { step_ticks }
import ./scenes { Scene }

test "however the ticks fall into frames, each mark is heard once, at its own time and note" {
  frame = each(1, 7, 100)
  var raced = Scene.race.set_up().toy, heard = List<(Int, F64, F64)>()
  while raced.tick < 2100 {
    before = raced.tick
    step_ticks(edit raced, frame)
    for knock in since(raced, before) {
      heard.push((before + (knock.delay * 2000.0).round().to_int_clamped(), knock.pitch, knock.pan))
    }
  }

  expect heard.size == Name.all.sum(name => raced.bird(name).tape.total)
  expect heard.filter(knock => knock.1 == 1319.0)
    == raced.bird(:pip).tape.marks.map(mark => (mark.tick, 1319.0, -0.75))
}
