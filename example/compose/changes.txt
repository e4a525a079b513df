# Written by fewer-layers. Its next run replaces or removes this file.

pl: 10 sequences changed, 0 characters lost, 10 only by compose
changed  Ą  altgr+shift+a  -> menu comma shift+a
changed  ą  altgr+a        -> menu comma a
changed  Ę  altgr+shift+e  -> menu shift+e shift+e
changed  ę  altgr+e        -> menu e e
changed  Ł  altgr+shift+l  -> menu shift+l shift+l
changed  ł  altgr+l        -> menu l l
changed  Ź  altgr+shift+x  -> menu shift+z shift+z
changed  ź  altgr+x        -> menu z z
changed  Ż  altgr+shift+z  -> menu period shift+z
changed  ż  altgr+z        -> menu period z
