# Notes

## Rules that must always hold
1. Every page that a cover letter promises is counted exactly once: as received, declared withheld or missing.
2. A page that we were promised and don't have is always on the list to request, and a page that we have never is.
3. A replacement never destroys the earlier text.
4. A note always opens the version that it cited, and is flagged once that page is replaced.
5. Two pages with the same stamp and different text always go to the attorney. Nobody and nothing else picks between them.
6. Nobody outside a case's team sees or changes anything in it.
