const web = Bundle { name: "web", components: ["b", "a"] }

fn notice(text: Str) -> Outcome { :notice(text.bytes) }

test "notices are in the declared order, and each ends with a newline" {
  ended: Outcomes =
    Map.of_pairs([("a", notice("A\n")), ("other", :failed(:silent)), ("b", notice("B"))])
  expect is_complete(web, ended)
  expect render(web, ended)
    == "COMPLETE license notices for web\n\n==== b ====\nB\n\n==== a ====\nA\n"
}

test "a failed component keeps its place, and marks the file" {
  ended: Outcomes = Map.of_pairs([("a", notice("A\n")), ("b", :failed(:exit_code(1)))])
  expect not is_complete(web, ended)
  expect render(web, ended) == """
    INCOMPLETE license notices for web

    ==== b ====
    MISSING: its script crashed with exit code 1

    ==== a ====
    A

    """
}

test "a notice that isn't UTF-8 is copied unchanged" {
  latin1: List<u8> = [0xa9, ' ', 'J', 0xf6, 'r', 'g', '\r', '\n']
  ended: Outcomes = Map.of_pairs([("b", notice("B")), ("a", :notice(latin1))])
  expect render(web, ended).ends_with(latin1)
}
