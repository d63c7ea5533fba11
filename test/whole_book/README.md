A data folder from the last release that could only sign a whole offer. Today's program can't save such a book, so don't replace it. Scenes open it with `play_whole_book`.

On 9 January 2027, its manager (admin@example.com, with the tests' password):
1. loaded the sample;
2. signed Potager de Goulaine for Tomatoes, and then Primeurs de Grand-Lieu;
3. ended the agreement with Primeurs de Grand-Lieu.
