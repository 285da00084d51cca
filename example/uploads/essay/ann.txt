Rivers: both pages, first draft.
