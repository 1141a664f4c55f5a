# Inside Until It's Public

A bank service that records which confidential facts each analyst has been told, and lifts the resulting restrictions only as those facts become public or stale.

    stet build
    ADMIN_NAME=carol ADMIN_PASSWORD='a long password' tmp/main
