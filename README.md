# Website Handover Browser

A full-screen terminal program that shows what is really in a website's folder.

    stet build -o tmp/handover
    tmp/handover FOLDER
