stet 55 sha384:26ddffcae810c9e652173bd82c143449b901fbec22662ef3d37be99e9c436ea6b13803723d2f2c6d0cbd96cded67af8a

// All that this program may access. If its code needs more, stet check says what to add.
limits src/main.stet
  // In /tmp, just the editor's draft and the edit's copy are listed, since a link can't lead out of
  // a listed folder. A name that begins with a setting can't have a *, so all of $TMPDIR is.
  may edit $1, $TMPDIR, /tmp/tmp-*-*-*-*, /tmp/exclusions-*.txt
  may run anything  // The maintainer chooses the editor.
  only src/session may use user.any_editor
