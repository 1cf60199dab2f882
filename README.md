# Translation Word Allowance

An HTTP service that charges help articles against a monthly allowance of translated words.
