// test/out_of_memory.sh runs this with less memory than it needs. The values print short and are
// large, so a search soon fills the memory with them.
//
// Its arguments are a Place, the size of the list that's needed there, the turns, and any limit in
// MiB that's put around the search.

import discoverer { Call, Interface, Options, Outcome }
import tasks

// Where the memory is needed: for a moment in each call or each check, for good in each result, or
// for a moment in a call that's verified while the program holds 100 MB of its own.
type Place = call | check | hoard | verify

data Need { place: Place, size: Int }

type Image { id: Int, pixels: List<Int> }

Image is Shown {
  fn text(self) -> Text { "image {@id}" }
}

fn image(id: Int) -> Image { Image { id, pixels: List.filled(100_000, id) } }

fn Need.use_scratch(self, id: Int) -> Bool { List.filled(@size, id).sum() >= 0 }

fn blend(images: [Image], need: Need) -> Outcome<Image> {
  id = (images[0].id * 31 + images[1].id) % 1_000_003
  :returned(match need.place {
    :call | :verify if not need.use_scratch(id) => return :failed("no id is negative")
    :call | :verify | :check => image(id)
    :hoard => Image { id, pixels: List.filled(need.size, id) }
  })
}

fn is_sound(call: Call<Image>, need: Need) -> Bool {
  need.place is not :check or need.use_scratch(call.result.id)
}

fn search(need: Need, turns: Size) -> Text {
  var interface = Interface<Image>.new()
  interface.add_operation("blend", ["image", "image"], "image")
  interface.add_seeds("image", List.filled_by(5, id => image(id)))
  interface.add_check("sound", is_sound(_, need))
  report = discoverer.discover(interface, (_, images) => blend(images, need), Options { turns })
  if need.place is :verify {
    others = List.filled_by(125, id => image(id))
    discoverer.verify(interface, (_, images) => blend(images, need), report.tests[0])
    return "verified beside {others.size} images"
  }

  faults = report.failures.map(failure => failure.fault)
  "{report.tests.size} tests, {report.flakes.size} flakes, failures: {faults}"
}

fn main() {
  words = Env.args().map(word => "{word}")
  place = Place.from_name(words[0]) else panic("the script names a place")
  numbers = words[1..].map(word => word.to_int() else panic("the script passes numbers"))
  said = match numbers {
    [size, turns] => search(Need { place, size }, turns)
    [size, turns, limit] => tasks.isolated(tasks.Limits { memory: limit << 20 }, f: () => {
      search(Need { place, size }, turns)
    })
    else => panic("the script passes two or three numbers")
  } catch e {
    "{e}"
  }

  Console.print(said)
}
