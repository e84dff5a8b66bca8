// Compares the whole program with src/model.tests, on generated recordings and options.
import server/scenarios { read_file, run_command }
import ../main { with_tool }
import ../model { Case }
import ../source { ReadSize }
import ./common { FewBytes, FewExcerpts, Misbehavior, picky_sum }

fn expect_as_in_model(case: Case, jobs: Int) {
  expected = case.expected()
  ran = run_command("-o out -j {jobs} {case.arguments()}", input: case.recording())
  expect ran.stdout == expected.list
  expect read_file("out") == expected.result
  expect ran.exit_code == Int(expected.list.contains("unsettled"))
}

test "the result and the list match a plain model, for any number of jobs" (
  case: Case,
  jobs: model.Small,
) with scenarios {
  with_tool(() => expect_as_in_model(case, jobs))
}

test "the result and the list match the model, whatever a filter does on runs that aren't needed" (
  case: Case,
  jobs: model.Small,
  misbehavior: Misbehavior,
) with scenarios {
  needed = case.expected().feeds
  with_tool(filter: _ => picky_sum(needed, misbehavior), () => expect_as_in_model(case, jobs))
}

test "the result and the list match the model when seams, gaps and reruns straddle reads" (
  case: Case,
  jobs: model.Small,
  excerpts: FewExcerpts,
  bytes_per_excerpt: FewBytes,
) with scenarios {
  with_tool(
    read_size: ReadSize { excerpts, bytes_per_excerpt },
    () => expect_as_in_model(case, jobs),
  )
}

test "with --mirror, every sample that's fed is the model's, wherever a read ends" (
  drawn: Case,
  jobs: model.Small,
  excerpts: FewExcerpts,
  bytes_per_excerpt: FewBytes,
) with scenarios {
  var case = copy drawn
  case.mirror = true
  needed = case.expected().feeds
  with_tool(
    filter: _ => picky_sum(needed, :exit_with_error),
    read_size: ReadSize { excerpts, bytes_per_excerpt },
    () => expect_as_in_model(case, jobs),
  )
}
