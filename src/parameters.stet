// The query parameters that each route takes. The library would skip any other without a word.
