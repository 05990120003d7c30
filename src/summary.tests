fn two_bundles() -> Manifest {
  manifest.parse("""
    \{
      "components": \{"a": "a.sh", "b": "b.sh", "c": "c.sh"},
      "bundles": \{"app": ["a"], "web": ["c", "a", "b"]}
    }
    """)
}

const all_good: Outcomes =
  Map.of_pairs([("a", :notice(['A'])), ("b", :notice(['B'])), ("c", :notice(['C']))])

test "a run with no failures exits with 0" {
  plan = two_bundles()
  expect exit_code(plan.bundles, all_good, Map()) == 0
  expect render(plan, all_good, Map()) == """
    Complete bundles: 2 of 2
      app: complete
      web: complete
    Failed extractors: 0 of 3

    """
}

test "failures are listed in the manifest's order" {
  plan = two_bundles()
  ended: Outcomes =
    Map.of_pairs([("b", :failed(:silent)), ("a", :notice(['A'])), ("c", :failed(:timed_out))])
  expect exit_code(plan.bundles, ended, Map()) == 1
  expect render(plan, ended, Map()) == """
    Complete bundles: 1 of 2
      app: complete
      web: INCOMPLETE, missing c, b
    Failed extractors: 2 of 3
      c: hung, and was stopped at the time limit
      b: printed nothing

    """
}

test "a bundle whose file wasn't written isn't called complete" {
  plan = two_bundles()
  write_errors: WriteErrors = Map.of_pairs([("app", "the disk is full")])
  expect exit_code(plan.bundles, all_good, write_errors) == 3
  expect render(plan, all_good, write_errors)
    .starts_with("Complete bundles: 1 of 2\n  app: NOT WRITTEN, the disk is full\n")
}

test "with a cache, the last line counts the reused notices, even if there are none" {
  (reused, line) = each((Set<Text>(), "0 of 3"), (Set<Text>.of(["c", "a"]), "2 of 3"))
  expect render(two_bundles(), all_good, Map(), reused)
    .ends_with("Failed extractors: 0 of 3\nReused notices: {line}\n")
}
