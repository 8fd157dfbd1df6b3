# Shared by the scripts that pin the search's results.
import json

import program


# Returns the entries of both tables and nothing else, so that a digest of them survives any change
# to the output's wording or layout.
def tables_for(link, options):
    header = program.Header(program.run(link, "--c-header", *options).stdout)
    encode, decode = [[str(entry) for entry in entries] for entries in header.arrays.values()]
    return json.dumps([encode, decode]).encode()
