אב
אבטיח
אביב
אבן
אגם
אגרוף
אדם
אדמה
אהבה
אהל
אוהל
אופנה
אור
אורח
אורחה
אות
אח
אחווה
אי
אלף
אם
אמונה
אמת
ארוחה
ארון
ארז
ארי
ארמון
ארנבת
ארץ
אש
בד
בוקר
בחירה
בית
בן
בצל
בקבוק
בקר
בר
ברווז
ברזל
בריכה
ברק
בשר
בת
גב
גבינה
גבעה
גג
גדר
גינה
גל
גלידה
גמל
גן
גפן
גשם
גשר
דב
דבורה
דבש
דג
דגל
דלת
דם
דף
דקל
דרום
דרך
הבטחה
הגדה
הגדרה
הדס
הלך
המלצה
הפתעה
הצלחה
הר
הרגשה
הרמון
התחלה
ורד
ורוד
זאב
זהב
זית
זיתים
זמן
זמר
זר
חבילה
חבל
חבר
חג
חגורה
חול
חורף
חיטה
חלב
חלום
חלומי
חלון
חם
חמסין
חץ
חצר
חתונה
טבע
טבעות
טל
טעם
יד
יום
יונה
יין
ילד
ילדה
ילדים
ילקוט
ים
ימינה
יער
יצירה
ירושה
ירח
ירקות
ישיבה
ישן
כבש
כד
כדורי
כוכב
כינה
כינור
כלב
כף
כפר
כרטיס
כרם
כתר
לב
לבבות
לבן
לבנים
לח
לחם
לחמים
ליל
לילה
לימון
למד
למידה
לשד
מגדל
מדבר
מדינה
מדע
מדרגה
מורה
מזל
מזרקה
מחברת
מחר
מטר
מטריה
מילים
מים
מכולת
מכתב
מלאכה
מלח
מלחים
מלך
מלכה
מלכים
מנהרה
מנורה
מס
מסיבה
מעיין
מפתח
מקלחת
מראה
מרגוע
מרפסת
משל
משפחה
משפט
מתנות
נגינה
נהר
נהרות
נחל
נחמות
נמל
נמלה
נמלים
נמר
נס
נר
נרקיס
נשיקה
נשר
סביון
סוס
סיפור
סירה
סל
סלע
ספינה
ספסל
ספר
ספרים
סתו
עגל
עוגה
עוגות
עולם
עז
עט
עיר
עיתון
עכביש
עלה
עם
ענבים
ענן
עננים
עץ
ערב
פה
פח
פיל
פעמון
פרח
פרחים
פרי
פרפר
צב
צבע
ציפור
צל
צלחות
צמח
צפון
קו
קול
קופסה
קינוח
קיץ
קיר
קפיץ
קר
קרן
קשת
ראש
רב
רגל
רוח
רחוב
רחמים
רימון
ריקוד
רכבות
רע
רעיון
רעם
רפואה
רקד
רקפות
רשימה
רשת
שדה
שולחן
שוקות
שיר
שירה
שירים
שלג
שלום
שלומי
שם
שמחות
שמיכה
שמים
שמן
שמר
שמש
שן
שעון
שער
שקדיה
שר
תאנה
תה
תור
תות
תיל
תיק
תל
תלמיד
תמונה
תמיד
תמר
תמרים
תנועה
תפוח
תפילה
תקווה
תרבות
תרמיל
תשובה
