# Notes

## Open questions about the spec
- **How far does an exception in the last item reach?** In "(c) remove waste, unless told
  otherwise", it may govern (c) or the whole list. After a comma it stays with (c), and the other
  items are flagged with its words. After a semicolon or "in each case", or set out below the list,
  it governs every item.
- **What is a "quoted definition"?** Both readings are taken. An obligation word creates no entry
  between quotation marks, nor in a sentence that defines a quoted term (`"Works" means …`).
- **Where does "need not" go?** The spec has three kinds. A release from a duty is a permission.

## Rules that must always hold
1. An item keeps every negative, condition and exception from the lists above it.
2. An obligation word inside a quoted definition creates no duty.
3. Every entry cites its clause, and its quotations are the tender's exact words.
4. No demand vanishes: an obligation word is in an entry, or is listed as passed over.
5. A prohibition is never shown as a duty or a permission.
6. An entry names who must act, or is flagged as unclear.
