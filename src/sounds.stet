// How a word sounds, in the two parts that matter to a spoonerism.

// Both parts are ARPAbet phones with spaces between them. The opening is every consonant before the
// first vowel, so "crow" is "K R" and "OW", and the opening of "owl" is empty.
pub data Sound { opening: Text, rest: Text }
