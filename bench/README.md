# Size and speed
These are measurements of the package. Its own README.md has the memory figures, and says what makes it slow.

## With no sample
These sizes are for 247 HTML manual pages, 5,788 KB in all. bench/main.stet measures each level's size and speed on the files that you name.

| | Each page alone | As one file |
|-|-:|-:|
| lz4 | 2,299 KB | 1,705 KB |
| gzip | 1,457 KB | 1,082 KB |
| xz | 1,360 KB | 719 KB |
| Level 1 | 1,358 KB | 842 KB |
| Level 4 | 1,322 KB | 749 KB |
| Level 7 | 1,317 KB | 715 KB |

These speeds are for 2,000 HTML pages, 97 MB in all, at the default level. bench/store.stet measures them on a folder. They're from one core of a shared AMD EPYC whose speed drifts by a fifth. Without AVX-512, reading pages takes about a sixth longer.

| | Write (MB/s) | Read (MB/s) |
|-|-:|-:|
| Each page alone | 85 | 195 |
| As one stream, in pieces of 64 KB | 95 | 280 |

Level 1 is hardly faster, and level 7 writes pages at half the speed. A 20 KB page reads back in about 0.15 ms.

## With a sample
bench/sample.stet takes a site's pages under 32 KB, makes a sample of 64 KB from every third one, and stores each of the others alone. These sizes are at the default level.

| Site | Pages | Their size | With no sample | With the sample |
|-|-:|-:|-:|-:|
| npm's manual | 54 | 575,603 | 192,107 | 80,543 |
| Rust's library reference, in part | 319 | 2,198,607 | 711,227 | 222,476 |
| The Rustonomicon | 38 | 654,250 | 170,884 | 35,529 |
| libxslt's site | 14 | 227,619 | 53,589 | 27,612 |
| Valgrind's manual | 18 | 166,925 | 52,565 | 37,497 |

These are the times for one of npm's pages, of about 10 KB, on a shared Intel Xeon. Preparing the sample takes under 1 ms.

| Level | Write, with none | With the sample | Read, with none | With the sample |
|-|-:|-:|-:|-:|
| 1 | 170 µs | 120 µs | 100 µs | 60 µs |
| 4 | 175 µs | 155 µs | 100 µs | 60 µs |
| 7 | 200 µs | 310 µs | 100 µs | 60 µs |

On all five sites, at the default window, a page took at most about as long to read as with no sample, and twice as long to write.

Pages of ten words in random order take 3.5 times as long to write at level 7, since the sample fills every slot with a match to try. A page that's one line repeated takes 3 times its usual 17 µs at level 4.
