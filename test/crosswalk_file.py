# Shared by the scripts in this folder.


def write_input(record, form, mappings):
    """Writes the file `in`, with the record R and one store, S. Each part is a list of lines."""
    with open("in", "w", encoding="utf-8") as file:
        for heading, lines in [("record R", record), ("store S", form), ("mappings", mappings)]:
            file.write(heading + "\n" + "".join(f" {line}\n" for line in lines))
