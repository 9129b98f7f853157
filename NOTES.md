# Notes

## Open questions about the spec
- **What is a page total?** A sum of the line checksums couldn't choose among rivals, since rivals share their line's checksum. So the recipe has a second checksum, and the total is the sum of that one over the page's lines.
- **May a page total choose a dearer repair?** Here it may not: a line's rivals are its equally cheapest repairs. If no choice of them gives the total, something on the page is wrong, so none of the page's repairs is accepted and all are shown.
- **May a checksum itself be repaired?** Here it never is, since it's the evidence. If a misread checksum explains a line as cheaply as any repair does, that's one of the line's rivals, and only a person can accept it.
- **How short is a short checksum?** Here it has at most 2^20 values: five hex digits, or six decimal ones.

## Rules that must always hold
1. A line that I have confirmed is never changed.
2. Every accepted repair matches its line's checksum.
3. Every accepted repair uses only the confusions in my table.
4. No repair is accepted if there's a cheaper one.
5. Equally cheap repairs that the page total can't separate are all shown, and none is picked for me.
6. No repair is accepted against the page total.
7. Apart from the accepted repairs, my listing comes back byte for byte, and I'm told of every line that still disagrees.
