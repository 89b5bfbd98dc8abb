test "each kind of line is read" {
  expect parse_line("ann begin") == Step.request("ann", :begin)
  expect parse_line(" ann\tput  r1  Café  #2 ") == Step.request("ann", :put("r1", "Café  #2"))
  expect parse_line("ann put r1") == Step.request("ann", :put("r1", ""))
  expect parse_line("ann delete r1") == Step.request("ann", :delete("r1"))
  expect parse_line("ann get r1") == Step.request("ann", :get("r1"))
  expect parse_line("ann undo") == Step.request("ann", :take_back)
  expect parse_line("ann commit") == Step.request("ann", :commit)
  expect parse_line("ann abort") == Step.request("ann", :abort)
  expect parse_line("crash") == Step.directive(:crash)
  expect parse_line(each("", "  ", " # ann abort")) is none
}

test "a missing or extra word is a mistake" {
  line = each("ann", "ann put", "ann commit now", "ann delete a b", "ann get a b", "ann add a")
  expect parse_line(line) fails Problem.not_a_step
  expect parse_line(each("undo", "ann undo a")) fails Problem.not_a_step
}

test "whatever surrounds a key, put, get and delete agree on which key it is" {
  odd = Char(u8(each(1..128)))
  written = each("{odd}k", "k{odd}", "k{odd}{odd}")
  some(:request(_, :put(key, "value"))) =
    parse_line("ann put {written} value") else panic("it's a put of that value")
  expect parse_line("ann get {written}") == Step.request("ann", :get(key))
  expect parse_line("ann delete {written}") == Step.request("ann", :delete(key))
}

test "a mistake names its script and its line" {
  first = Script { name: "one", text: "ann begin" }
  expect schedule(
    [first, Script { name: "two", text: "# Ann again\nann abort" }],
    none,
  ) fails Invalid { script: "two", line_number: 2, problem: :shared_worker("one") }
  expect schedule([Script { name: "one", text: "ann put a \0" }], none) fails Invalid {
    script: "one",
    line_number: 1,
    problem: :nul_byte,
  }
}

fn order_of_keys(seed: Int?) -> List<Text> {
  scripts = [
    Script { name: "one", text: "ann get a1\nann get a2\nann get a3\n" },
    Script { name: "two", text: "bob get b1\r\n\r\nbob get b2" },
  ]
  var keys = List<Text>()
  for step in schedule(scripts, seed) {
    if step is :request(_, :get(key)) { keys.push(key) }
  }

  keys
}

test "scripts take turns, unless a seed mixes them" {
  expect order_of_keys(none) == ["a1", "b1", "a2", "b2", "a3"]
  expect [1, 2, 3].any(seed => order_of_keys(seed) != order_of_keys(none))
}

test "a seed keeps each script's own order" (seed: Int) {
  expect order_of_keys(seed).sorted_by(key => key[0]) == ["a1", "a2", "a3", "b1", "b2"]
}

type ScriptSize = Int where 0 <= it <= 40

// A user can repeat a run from its seed, so the order mustn't change from release to release.
test "the steps come in rounds, whose turns a seed shuffles" (sizes: List<ScriptSize>, seed: Int?) {
  var scripts = List<Script>(), turns = List<Text>()
  for index, size in sizes {
    scripts.push(Script { name: "{index}", text: "w{index} begin\n".repeat(size) })
  }

  for round in 0..40 {
    for index, size in sizes {
      if round < size { turns.push("w{index}") }
    }
  }

  if seed is some(number) {
    var rng = random.new(number)
    rng.shuffle(edit turns)
  }

  expect schedule(scripts, seed) == turns.map(worker => Step.request(worker, :begin))
}

// Looking at every script in every round would take hours here, far past a test's time limit.
test "lining up the turns is quick, however uneven the scripts are" {
  var sizes = List.filled(1_000_000, Size(each(0, 1, 3)))
  for at in each([0, 1], [500_000, 999_999]) { sizes[at] = 2_000_000 }
  expect take_turns(sizes).size == sizes.sum()
}
