// test/crowded.sh runs this under a limit on the process, and names where the memory should run
// out. The values print short and are large, so a search soon fills the memory with them.

import discoverer { Call, Interface, Options, Outcome }

type Image { id: Int, pixels: List<Int> }

Image is Shown {
  fn text(self) -> Text { "image {@id}" }
}

fn image(id: Int) -> Image { Image { id, pixels: List.filled(100_000, id) } }

// This needs 16 MB for a moment, which is far below the interface's limit.
fn scratch(id: Int) -> Int { List.filled(2_000_000, id).sorted()[0] }

fn perform(place: Str, arguments: [Image]) -> Outcome<Image> {
  id = (arguments[0].id * 31 + arguments[1].id) % 1_000_003
  :returned(match place {
    "check" => image(id)
    "hoard" => Image { id, pixels: List.filled(25_000_000, id) }
    else => image(scratch(id))
  })
}

fn is_sound(call: Call<Image>) -> Bool {
  call.operation != "check" or scratch(call.result.id) == call.result.id
}

fn try_in(place: Str) -> Text {
  var interface = Interface<Image>.new()
  interface.add_operation(place, ["image", "image"], "image")
  interface.add_seeds("image", List.filled_by(5, id => image(id)))
  interface.add_check("sound", is_sound)
  if place != "verify" { return "{discoverer.discover(interface, perform)}" }

  saved = discoverer.discover(interface, perform, Options { turns: 1 }).tests[0]
  others = List.filled_by(125, id => image(id))
  discoverer.verify(interface, perform, saved)
  "verified beside {others.size} images"
}

fn main() {
  [place] = Env.args() else panic("the script names a place")
  Console.print(try_in("{place}") catch e { "{e}" })
}
