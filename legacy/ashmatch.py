"""Scores the chemical likeness of ash beds, and matches two gullies at a time.

This stands in for the camp's old module (see README.md). An analysis is a dict from
each oxide that was measured to its amount.
"""


def similarity(one, other):
    """Returns Borchardt's similarity coefficient, or None if there's nothing to compare.

    That's the mean of the smaller amount over the larger, for each oxide that was
    measured in both analyses and found in at least one.
    """
    total, count = 0.0, 0
    for oxide, a in one.items():
        b = other.get(oxide)
        if b is not None and (a or b):
            total += a / b if a < b else b / a
            count += 1
    return total / count if count else None


def score_table(first, second):
    """Scores two gullies' analyses, with a row for each of the first gully's."""
    return [[similarity(one, other) for other in second] for one in first]


def match_pair(table, threshold):
    """Links the most alike beds first, using each bed once. Returns (row, column) pairs.

    It looks at neither the order of the beds nor any other gully, so its links can
    contradict one another.
    """
    candidates = sorted(
        (-score, row, column)
        for row, scores in enumerate(table)
        for column, score in enumerate(scores)
        if score is not None and score >= threshold
    )
    links, used_columns = {}, set()
    for _, row, column in candidates:
        if row not in links and column not in used_columns:
            links[row] = column
            used_columns.add(column)
    return sorted(links.items())
