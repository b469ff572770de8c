"""Data that earlier builds saved, which today's build still has to open.

    Archive                   Saved by   Opened by
    before_calling.tar.gz     23ff0a3    old_data_calling.py
    before_partners.tar.gz    be48b8b    old_data_partners.py
    before_direction.tar.gz   df779e8    old_data_direction.py and helpers/reading_order.py

Each old_data script says what's in its archive. An archive doesn't record its commit, so those three
were read from the history. Never make one again with a later build, since it would then test nothing.

Make another before you change what's saved, or what may be. Put a script like this in
test/save_archive.py, with the scene that you want, and make it executable:

    #!/usr/bin/env python3
    from helpers.archives import pack
    from helpers.classroom import enter, invite, running_server

    with running_server() as server:
        enter(server.instructor, invite(server.instructor, "ann"), "Vase")
    pack("before_my_change")

Run `stet test --scripts --only save_archive`, and delete the script. Then add the archive and the
present commit to the table above, and open it with `running_server(archive="before_my_change")`.
"""
import pathlib
import tarfile


def path_of(name):
    return pathlib.Path(__file__).parent / f"{name}.tar.gz"


def unpack(name):
    """Puts the archive's data/ in the script's folder, where the server looks for it."""
    with tarfile.open(path_of(name)) as archive:
        archive.extractall()


def pack(name):
    """Saves data/ once the server has stopped. This won't replace an archive."""
    with tarfile.open(path_of(name), "x:gz") as archive:
        for file in sorted(pathlib.Path("data").glob("state.*")):
            if file.name == "state.room":  # This only reserves space on the disk.
                continue
            archive.add(file, filter=lambda member: member.replace(uid=0, gid=0, uname="", gname="", mtime=0, deep=False))
