# Notes

## Rules that must always hold
1. Only the bytes that I edit, and the checksums that cover them, ever change.
2. My file keeps its length.
3. A number that's too large for its field is refused, and one that fits reads back as I typed it.
4. When I change a repeat count, the fields after it move at once, and any that run past the end are flagged.
5. A checksum is right after I change a byte that it covers.
6. The list that's saved with my file names every changed offset, and no other.
7. A save never leaves my file half written, or overwrites what another program put there.
