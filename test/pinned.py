# Shared by the scripts that pin the search's results.
import json
import os
import re
import subprocess


# Returns the entries of both tables and nothing else, so that a digest of them survives any change
# to the output's wording or layout.
def tables_for(link, options):
    command = [os.environ["PROGRAM"], "--c-header", *options]
    header = subprocess.check_output(command, input=json.dumps(link), text=True)
    arrays = re.findall(r"\{(.*?)\}", header, re.DOTALL)
    encode, decode = [re.findall(r"\d+", entries) for entries in arrays]
    return json.dumps([encode, decode]).encode()
