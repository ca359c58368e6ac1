# Timings of single calls

These are rough, and are from the same machine as the timings in the package's README.md. Build a
benchmark with `stet build FILE -o tmp/bench`, and run it with `STET_CORES=1` for one core.

The first table has milliseconds for ten million values, including storing the result. Each entry is
for one core / four cores / an ordinary loop over u8s, u16s or u32s on one core.

| bench/main.stet | 5 bits | 11 bits | 32 bits |
|-|-|-|-|
| `pack` | 0.6 / 0.3 | 2.0 / 0.6 | 7.1 / 2.6 |
| `to_list` | 0.9 / 0.3 | 2.1 / 0.7 | 5.6 / 2.2 |
| `plus` | 0.4 / 0.3 / 0.3 | 1.7 / 0.5 / 1.1 | 5.8 / 1.9 / 14 |
| `times` | 1.0 / 0.6 / 0.6 | 4.9 / 1.6 / 5.1 | 26 / 7.3 / 5.2 |
| `divided_by` | 0.8 / 0.4 / 1.0 | 3.4 / 1.0 / 1.3 | 19 / 5.5 / 16 |
| `square_root` | 0.2 / 0.1 / 28 | 0.9 / 0.5 / 24 | 5.6 / 2.0 / 25 |
| `less_than` | 0.2 / 0.1 / 0.4 | 0.6 / 0.2 / 0.8 | 3.2 / 0.8 / 1.9 |

| bench/details, on ten million values | One core | Four cores |
|-|-|-|
| `to_list` into a ranged type, with 5 bits | 8 ms | 2.4 ms |
| `divided_to_nearest(8)`, with 14 bits | 1.3 ms | 0.5 ms |
| `neighbors` one cell away, with 5 bits | 0.6 ms | 0.3 ms |
| The same, halfway across a grid with `:nearest` edges | 10 ms | 5 ms |
| A stencil of 5 by 5 by 5, with 5 bits | 190 ms | 95 ms |

bench/details also measures the rest of this page. A `get` takes 4 µs on a deferred product of
32-bit numbers, and 0.2 µs on a stored array. A packed array's `total` usually takes under 1 µs,
since each plane knows how many of its bits are set. On just 64 values, a 5-bit sum takes 1.3 µs,
and a 32-bit product takes 45 µs.

Arrays that are equal, but were made separately, cost this much more than different ones:

| Milliseconds for ten million values, on four cores | Different | Equal | Copies |
|-|-|-|-|
| The total of a sum of 20 arrays of 11 bits | 4.8 | 14 | 0.6 |
| The same for 100 addends that alternate between two of 32 bits | 12 | 130 | 10 |
| `equal_to` on those two | 1.1 | 2.3 | 0.001 |
