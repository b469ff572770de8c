#!/usr/bin/env python3
"""Checks the app's sentences with names and titles that were saved with direction controls."""
from helpers.reading_order import OLD_STUDENTS, check_sentences

check_sentences(range(OLD_STUDENTS))
