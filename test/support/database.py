"""Reaches the service's database directly, through psql."""
import os
import subprocess


def psql_command():
    """It reads statements from its input, prints bare values, and stops at the first error."""
    return ["psql", os.environ["DATABASE_URL"], "-qAt", "-v", "ON_ERROR_STOP=1"]


def run_sql(statements):
    """Returns what the statements print."""
    return subprocess.check_output(psql_command(), input=statements, text=True)
