# The rolz format
Numbers in headers have their low byte first. Division rounds down, even below zero.

## The stream
| Bytes | What |
|-|-|
| 4 | `RLZ1`, or `RLZS` if it was written with a sample |
| 1 | The level, from 1 to 7. The *depth* is 8 × 2^level |
| 1 | The window's bits, from 10 to 22. The *window* is 2^bits bytes |
| 4 | Only after `RLZS`, the sample's *id*. That's the CRC-32, as in gzip, of its bytes |

Blocks follow. Each has 128 KiB of text, or the window's size if that's less. The first block with fewer bytes is the last, and may be empty. Nothing comes after it.

| Bytes | What |
|-|-|
| 3 | The size of the block's text |
| 3 | The size of its *kinds* |
| 3 | The size of its *details*. The two together are no larger than the text |
| 4 | The CRC-32, as in gzip, of the stream's header, any sample's digest, and all the text up to the end of this block |
| | The kinds, and then the details |

A block with no kinds is *stored*: its details are its text, and after it the odds start again. Any other is a series of tokens that give exactly its text. Tables and odds carry over between blocks.

## A sample
A sample has from 1 to 1,048,576 bytes, and isn't in the stream. It counts as text that came just before the first block, so its places are in the tables, copies may come from it, and it leaves the window as other text does. The odds learn nothing from it. It's in no block, and isn't part of the text that's checked or returned.

Its *digest* is the 32 bytes of its SHA-256. That isn't in the stream either, but the checksums cover it, so a wrong sample fails the first one even if it has the right id. That misses about one accident in four billion, and samples that were crafted as a pair.

## Tables
A place's *context* is a + 256b, where a and then b are the two bytes before it. Zeros come before the first byte, which is the sample's if there is one. Its table, of 4096, is (context × 0x9e3779b1 mod 2^32) / 2^20.

Every place in the text, however it was coded, is put at the front of its table, which keeps the latest *depth* of them. Slot 0 is the front. A copy's slot is looked up in the table of the place where the copy starts, before that place is added. It has to be in use, and at most *window* bytes back. A copy may overlap the bytes that it makes.

## Tokens
A token starts with a *kind*, one of 32 symbols, from the kinds. The rest is from the details.
- **A kind below 16** is a literal's high four bits. One of 16 symbols gives the low four.
- **Any other** is a copy, whose length is in group kind − 16. One of 16 symbols gives its slot's group. Then comes a plain number below L × S, where L and S are the sizes of the two groups. Its quotient by S is the length's position in its group, and the remainder is the slot's.

The groups start at these numbers, and the last number is where they end.

    lengths  3 4 5 6 7 8 9 11 13 17 21 29 45  77 141 269 4365
    slots    0 1 2 3 4 6 8 12 16 24 32 48 64 128 256 512 1024

## Odds
Odds for n symbols have a *start* for each, at first k × 32768 / n for symbol k, and a *rate*, at first 32767. A symbol's *span* runs from its start to the next one's, or to 32768.

| Symbol | Its odds |
|-|-|
| A kind | One for each value of the byte before, and one for each answer to which of the last two tokens were copies (at first, neither) |
| A literal's low bits | One for each pair of the byte before and the kind, and one for each kind |
| A slot's group | Just one |

With two odds, each start is (first + second + 1) / 2. After a symbol s, each of the odds that it used moves every start but symbol 0's, and then its rate, by (target − value) × rate / 65536. Symbol k's target is k if k ≤ s, and otherwise 32768 − n + k. The rate's is 512.

## The range coder
Each block's kinds and details have a decoder each, which reads zeros past their end. It starts with the first 8 bytes as its *code*, high byte first, and a *range* of 2^64 − 1.

To read a symbol, let the *step* be range / 32768. The symbol is the one whose span holds code / step. Subtract step × start from the code, and set the range to step × the span's width. A plain number below N is read in the same way, with N spans of width 1 and N in place of 32768. After either, while the range is below 2^56, multiply both by 256 and add the next byte to the code.

It's an error if no span holds the quotient. At the end of the block, each decoder has to have read exactly 7 bytes past its end.
