.....
.#.#.
...#.
.##..
...#.

across 1 1 משפחה
