# The packed format
Every field is one byte. A *count* is stored as one less than it is, so it runs from 1 to 256. Channels, instruments, patterns, orders and rows are numbered from 0.

| Part | Bytes |
|-|-|
| Magic | `PMP1` |
| Settings | The count of channels, the speed (ticks in a row, from 1), the tempo (from 32) and the gain |
| Instruments | A count, and for each its wave, volume, fade and pan |
| Pattern sizes | A count of patterns, and for each a count of rows |
| Orders | A count, and for each the pattern that it plays |
| Restart | 0 if the song ends after its last order. Or 1, and the order to go back to |
| Rows | Each row of each pattern, with nothing after the last |

The waves are 0 square, 1 pulse (high for a quarter of its cycle), 2 saw, 3 triangle, 4 sine and 5 noise.

## Rows
A row is a series of items, and an empty row is a single 0.

| First byte | Then | Meaning |
|-|-|-|
| 0 | | The end of the row |
| 1 | speed | Sets the speed, from this row on |
| 2 | tempo | Sets the tempo, from this row on. A tick lasts 2.5 / tempo seconds |
| 3 | | A repeat begins with this row |
| 4 | plays | The innermost open repeat ends with this row, and is heard this many times in all (from 1) |
| 5 | | After this row, go to the top of the next order |
| 6 | order, row | After this row, jump there |
| 7 | | After this row, the song ends |
| `1NIVEEEE` | channel, and then the note if N, the instrument if I, the volume if V and the effect's amount if E isn't 0 | A cell |

A row has at most one speed, one tempo, and one of 5, 6 and 7. Its cells go from the lowest channel to the highest. Repeats pair up like brackets inside their pattern, and nest up to 8 deep. Within a row, those that begin come before those that end. A note is a MIDI note number, below 128.

| E | Effect | Amount |
|-|-|-|
| 1 | Arpeggio | Two nibbles: the semitones above the note on the second and third of every three ticks |
| 2, 3 | Slide up, slide down | Sixteenths of a semitone for each tick |
| 4 | Glide to the cell's note | Sixteenths of a semitone for each tick |
| 5 | Vibrato | Two nibbles: 64ths of a cycle for each tick, and the depth in eighths of a semitone |
| 6, 7 | Volume up, volume down | Volume for each tick, out of 255 |
