# Notes

## Rules that must always hold
1. If I build a form of a word, unwinding that form gives me back that word and that chain.
2. Unwinding never invents: each answer is one of my words, with a chain that builds the very form I gave.
3. An ending attaches only to a class that accepts it. Anything else is refused, not guessed at.
4. A listed irregular form beats the regular one, in both directions, and later endings attach to it.
5. Changing politeness keeps tense and negation, and touches nothing but the sentence's final word.
