import ../support/arithmetic { arithmetic, avoids }

test "a name can't be used twice" {
  var interface = arithmetic([1])
  interface.add_check("lucky", avoids(_, 13))
  expect interface.add_operation("add", [], "number") fails :operation("add")
  expect interface.add_check("lucky", avoids(_, 4)) fails :check("lucky")
}

test "seeds that print alike are refused, unless their kinds differ" {
  var interface = arithmetic([1])
  expect interface.add_seeds("number", [2, 1]) fails :seed(Seed { kind: "number", text: "1" })
  expect interface.add_seeds("number", [2, 2]) fails :seed(Seed { kind: "number", text: "2" })
  interface.add_seeds("index", [1])
  expect interface.seeds.values() == [1, 1]
}

test "the default limits are those in README.md" {
  expect Interface<Int>.new().limits == tasks.Limits { cpu: :total(1s), memory: 256 * 1024 * 1024 }
}

test "a limit that isn't set keeps its default, and one that's set or lifted is as given" {
  (cpu, expected_cpu) = each(
    (tasks.Cpu.unset, tasks.Cpu.total(1s)),
    (:total(5s), :total(5s)),
    (:between_waits(2s), :between_waits(2s)),
    (:total(forever), :total(forever)),
  )

  (memory, expected_memory) = each(
    (tasks.Limits {}.memory, 256 << 20),
    (1 << 30, 1 << 30),
    (Int.max_value(), Int.max_value()),
  )

  expect Interface<Int>.new(tasks.Limits { cpu, memory, stop_after_cancel: 3s }).limits
    == tasks.Limits { cpu: expected_cpu, memory: expected_memory, stop_after_cancel: 3s }
}
