// Explores a sound library whose values print short and are large, until the pool fills the memory.

import discoverer { Interface, Outcome }

type Image { id: Int, pixels: List<Int> }

Image is Shown {
  fn text(self) -> Text { "image {@id}" }
}

fn image(id: Int) -> Image { Image { id, pixels: List.filled(100_000, id) } }

// This needs 16 MB for a moment, which is far below the interface's limit.
fn scratch(id: Int) -> Int { List.filled(2_000_000, id).sorted()[0] }

fn perform(_operation: Str, arguments: [Image]) -> Outcome<Image> {
  :returned(image(scratch(arguments[0].id * 31 + arguments[1].id) % 1_000_003))
}

fn main() {
  var interface = Interface<Image>.new()
  interface.add_operation("blend", ["image", "image"], "image")
  interface.add_seeds("image", List.filled_by(5, id => image(id)))
  report = discoverer.discover(interface, perform) catch e {
    Console.print("{e}")
    return
  }

  Console.print("{report}")
}
