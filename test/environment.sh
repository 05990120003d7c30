#!/bin/sh
# A script gets the run's variables, apart from those that begin with STET_.
. "$(dirname "$0")/helpers.sh"

script show 'echo "${PRODUCT-unset} ${STET_PRODUCT-unset}"'
one_bundle 1 '"show"'
export PRODUCT=desktop STET_PRODUCT=desktop
expect_exit 0 --timeout 20s
expect_notices x 'desktop unset'
