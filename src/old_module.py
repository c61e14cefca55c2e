"""The Python side of old_module.stet."""
import ashmatch

from stet import Comparison


def compare(first, second, threshold):
    table = ashmatch.score_table(first, second)
    return Comparison(table, ashmatch.match_pair(table, threshold))
