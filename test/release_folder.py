# Writes a release's folder for the scripts. Its stores are those of stand_in.py.
import datetime
import json
import pathlib

tomorrow = datetime.datetime.now(datetime.timezone.utc) + datetime.timedelta(days=1)


class ReleaseFolder:
    # `settings` are further keys of release.json, or replace those below.
    def __init__(self, path, stores, **settings):
        self.path = pathlib.Path(path)
        self.port = stores.server_port
        self.plan = {
            "chapter": self.path.name,
            "release_at": tomorrow.isoformat(),
            "territories": {"JP": "Asia/Tokyo"},
            "editions": [],
            "stores": [],
            **settings,
        }
        (self.path / "tokens").mkdir(parents=True)

    # Adds a required language. `pages` has each page's bytes.
    def add_edition(self, language, pages):
        files = [self.write_page(language, number, page) for number, page in enumerate(pages)]
        self.plan["editions"].append({"language": language, "required": True, "pages": files})

    # Returns the page's name in release.json.
    def write_page(self, language, number, contents):
        file = f"{language}-{number}.png"
        (self.path / file).write_bytes(contents)
        return file

    def add_store(self, name, licenses, scheme="http", **settings):
        (self.path / "tokens" / name).write_text(f"token-of-{name}\n")
        self.plan["stores"].append({
            "name": name,
            "url": f"{scheme}://127.0.0.1:{self.port}/{name}",
            "upload_time": "1m",
            "review_delay": "1m",
            "cutoff": "1m",
            "licenses": licenses,
            **settings,
        })

    def write_plan(self):
        (self.path / "release.json").write_text(json.dumps(self.plan))
