"""What the scripts share: dates, writing a log, and running the built program, $PROGRAM."""
import datetime
import os
import subprocess

HEADER = "date,gauge,event,range,against,job"
WEIGHED_HEADER = f"{HEADER},error,margin"


def day(number):
    return datetime.date(2000, 1, 1) + datetime.timedelta(days=number)


def save(name, rows, header=WEIGHED_HEADER):
    """Writes a log. A row may leave off its last cells."""
    commas = header.count(",")
    with open(name, "w") as log:
        log.write(f"{header}\n")
        log.writelines(f"{row}{',' * (commas - row.count(','))}\n" for row in rows)


def run(*args, limit=None):
    """Returns the report and the processor time that it took, which must be within the limit."""
    start = os.times().children_user
    command = [os.environ["PROGRAM"], *args]
    timeout = limit and 4 * limit
    done = subprocess.run(command, check=True, capture_output=True, text=True, timeout=timeout)
    seconds = os.times().children_user - start
    print(f"{' '.join(args)}: {seconds:.1f} s")
    assert limit is None or seconds <= limit, f"the limit is {limit:.1f} s"
    return done.stdout, seconds
