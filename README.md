# Proofreading vertical pages

An HTTP service that lays out vertical Japanese text for proofreaders to claim by page, and reopens only the pages that a correction disturbs.
