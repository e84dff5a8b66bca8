# Prints a made-up recording: two hours of tremor at 100 Hz, from a sensor with a large offset that
# was down for a minute.
BEGIN {
  for (position = 0; position < 720000; position++) {
    if (position >= 450000 && position < 456000) continue
    printf "%d %d\n", position, 50000 + 800 * sin(position / 8) + 300 * sin(position / 2.7)
  }
}
