# A filter that removes a sensor's offset. It takes thousands of samples to settle.
{
  level = 0.9995 * (level + $1 - previous)
  previous = $1
  printf "%d\n", level
}
