import ./sketch { cells }

expect slid([]) == []
expect slid(cells(".C.A..T")) == cells("CAT....")
expect slid(cells(".A#..B.")) == cells("A.#B...")
expect slid(cells("..a.B.C")) == cells("..aBC..")
expect slid(cells("ABCDEFG")) == cells("ABCDEFG")
