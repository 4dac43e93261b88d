#!/bin/sh
# Releases README.md's first example in another project. That proves some of the package's claims
# again, and can fail even though they're proved here.
. test/support/importer.sh

add_package_without_report
release_example '# inhabit'
