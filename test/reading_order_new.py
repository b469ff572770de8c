#!/usr/bin/env python3
"""Checks the app's sentences with odd names and titles that are accepted today, after one old entry for them to meet."""
from helpers.reading_order import ALL_STUDENTS, OLD_STUDENTS, check_sentences

check_sentences(range(OLD_STUDENTS - 1, ALL_STUDENTS))
