"""What the scripts share for writing a rig."""
import pathlib

# The columns that every rig needs. run.sh takes them from the same file.
RIG_HEADER = (pathlib.Path(__file__).parent / "../demo/rig.csv").read_text().splitlines()[0]
