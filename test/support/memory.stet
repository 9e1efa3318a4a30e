// Lets a script check the most memory that it has used.

import unix

pub data TooMuchMemory { megabytes: Int }

pub fn check_peak_is_under(max_megabytes: Int) {
  :ok(_, _, peak) = Process.resource_usage() else panic("can't read the peak memory")
  megabytes = peak / 1_000_000
  Console.print("{megabytes} MB")
  if megabytes >= max_megabytes { fail TooMuchMemory { megabytes } }
}
