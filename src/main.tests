// Runs the real main on a simulated machine, for the tests in src/end_to_end/.
import server/scenarios
import ./end_to_end/common { moving_sum, sample_recording }

// Runs `scene` on a machine that has `sample_recording` in the file "in". Every other program there
// is `filter`. With a `read_size`, the command reads its recording that much at a time.
pub fn with_tool(
  filter: concurrent fn(Str) -> u8 = moving_sum,
  read_size: ReadSize? = none,
  scene: fn(),
) {
  files: List<(Str, [u8])> = [("in", sample_recording)]
  if read_size is some(size) {
    scenarios.run(
      () => main_reading(size),
      autostart: false,
      files: files,
      other_programs: filter,
      scene,
    )
  } else {
    scenarios.run(main, autostart: false, files: files, other_programs: filter, scene)
  }
}

fn main_reading(read_size: ReadSize) -> u8 {
  run_and_report(cli.read<Options>("seamless") catch e { return cli.report(e) }, read_size)
}
