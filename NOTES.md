# Notes

## Open questions about the spec
- **Who is a doubtful paragraph closed to?** Here, to the readers from whom its passage is withheld.
  Those who may see the passage keep the paragraph, and can go on correcting it.
- **May readers hear a passage's name?** Here they don't, since a name such as "Maria's diagnosis"
  gives the passage away. A notice says only what kind of thing is missing, or roughly how much.
- **What does a reader who is added later see?** Here, every passage that is already marked is
  withheld from them until the lawyer says otherwise.
- **What if an assistant types wording that is withheld from them?** Hiding it from them would
  confirm a guess. So it stays open to that assistant alone, and goes on the lawyer's list.

## Rules that must always hold
1. Nobody reads a passage that I withheld from them, or a repeat of it, in any version.
2. If the service isn't sure where a restriction belongs, the paragraph stays closed until I review it.
3. A search never matches withheld words.
4. An assistant's correction leaves what is hidden from that assistant unchanged, character for character.
5. An assistant can't find out what is withheld by typing guesses.
6. A link stops working when it expires, or when I withdraw or replace it.
7. No other account can read or change my documents.
