# Menus with workable substitutions

A menu server that finds the dishes that can be ordered to fit a diner's exclusions and budget.
SPEC.md describes it, and NOTES.md has its rules. So far, owners can save ingredients in a draft.
