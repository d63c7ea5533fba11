A data folder from the last release that told growers apart by their accents, and kept no crop's names in the history. Today's program can't save such a book, so don't replace it. Scenes open it with `play_doubled_book`.

On 9 January 2027, its manager (admin@example.com, with the tests' password):
1. added Berries, in crates of "1 kg", with 100 wanted in each of weeks 10 to 14;
2. added "Les Chênes" of Vertou, with an offer of 30 crates in week 10, and "les chenes" of Vertou, with 20;
3. renamed the crop Strawberries, in crates of "8 punnets of 250 g".
