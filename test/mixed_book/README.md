A data folder from the last release that let the sample mix with real work, and kept no prices in the history. Today's program can't save such a book, so don't replace it. Scenes open it with `play_mixed_book`.

On 9 January 2027, its manager (admin@example.com, with the tests' password):
1. loaded the sample;
2. added Ferme Martin, with an offer of 40 crates of the sample's Strawberries in week 14 at €16.00, made that €17.50, and signed it;
3. renamed Jardins du Moulin to Ferme Dubois;
4. added Kale, with 50 crates wanted in week 10, and an offer of 20 from Primeurs de Grand-Lieu.
