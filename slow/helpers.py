"""Stands for test/helpers/, so that the scripts here import from it as those in test/ do."""
from pathlib import Path

__path__ = [str(Path(__file__).parent.parent / "test" / "helpers")]
